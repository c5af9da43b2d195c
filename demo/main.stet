// Three background jobs share a disk and an uplink, whose capacities change. The system is
// simulated: each job runs at exactly the rate that it's given, and no real time passes.
import congestion { Controller, Flow, Report, Settings }

// A capacity of none means that the resource isn't reporting.
data Phase { title: Text, disk: F64?, uplink: F64? }

const phases: List<Phase> = [
  Phase { title: "The disk can do 120 MB/s, and the uplink 90", disk: 120.0, uplink: 90.0 },
  Phase { title: "The uplink drops to 24", disk: 120.0, uplink: 24.0 },
  Phase { title: "The uplink stops reporting", disk: 120.0, uplink: none },
  Phase { title: "The uplink is back, at 500", disk: 120.0, uplink: 500.0 },
]

fn main() {
  var controller = Controller.new(Settings { max_age: 5s })
  controller.add_resource("disk")
  controller.add_resource("uplink")
  controller.set_flow("backup", Flow {
    resources: ["disk", "uplink"],
    weight: 2.0,
    max_rate: 200.0,
  })

  controller.set_flow("scrub", Flow { resources: ["disk"], max_rate: 200.0 })
  controller.set_flow("sync", Flow { resources: ["uplink"], min_rate: 10.0, max_rate: 50.0 })

  var now = Clock.monotonic()
  for phase in phases {
    for _ in 0..60 {
      now += 1s
      report_loads(edit controller, phase, now)
      controller.update(now)
    }

    Console.print("{phase.title}. A minute later:")
    print_state(controller, now)
  }
}

// A real program would measure these loads.
fn report_loads(edit controller: Controller, phase: Phase, now: MonotonicTime) {
  if phase.disk is some(capacity) {
    load = controller.rate("backup") + controller.rate("scrub")
    controller.report("disk", Report { load, capacity, measured_at: now })
  }

  if phase.uplink is some(capacity) {
    load = controller.rate("backup") + controller.rate("sync")
    controller.report("uplink", Report { load, capacity, measured_at: now })
  }
}

fn print_state(controller: Controller, now: MonotonicTime) {
  for resource in controller.resource_names().sorted() {
    note = if controller.is_stale(resource, now) { " (stale)" } else { "" }
    Console.print("  {resource.pad_end(6)} costs {controller.price(resource).to_fixed(4)}{note}")
  }

  for flow in controller.flow_names().sorted() {
    rate = controller.rate(flow).to_fixed(1).pad_start(6)
    bottleneck = controller.bottleneck(flow) else "none"
    Console.print("  {flow.pad_end(6)} gets  {rate} MB/s, bottleneck: {bottleneck}")
  }
}
