// Times the calls at full size: 100,000 flows of five resources each, among 10,000 limited
// resources. It fails if one is too slow, or a limit is exceeded.
import congestion { Controller, Flow, Report, Settings }
import random

const resource_count = 10_000
const flow_count = 100_000

type Miss = too_slow(Text) | over_limit(Text) | starved(Text)

fn main() {
  run(has_hub: false)
  run(has_hub: true)
}

// A hub is a resource that every flow uses.
fn run(has_hub: Bool) {
  Console.print(if has_hub { "With a hub:" } else { "Spread evenly:" })
  var controller = Controller.new(Settings { max_age: 5s }), rng = random.new(1)
  for at in 0..resource_count {
    controller.add_resource("{at}")
    controller.set_limit("{at}", 50.0 + 100.0 * rng.float())
  }

  if has_hub { controller.set_limit("0", 2.0 * F64(flow_count)) }
  for verb in ["declaring", "replacing"] {
    timed("{verb} and reading each flow", 5s, () => {
      for at in 0..flow_count {
        controller.set_flow("{at}", random_flow(edit rng, has_hub))
        check_rate(controller, "{at}")
      }
    })

    timed("reading every total", 5s, () => check_limits(controller))

    // An update is slowest just after a change. It has three tries, in case the machine is busy.
    timed("an update and reading every rate", 1s, tries: 3, () => {
      controller.set_flow("0", random_flow(edit rng, has_hub))
      report_and_update(edit controller, edit rng)
      for at in 0..flow_count { check_rate(controller, "{at}") }
    })

    check_limits(controller)
  }

  timed("changing every limit", 5s, () => {
    for at in 1..resource_count { controller.set_limit("{at}", 50.0 + 100.0 * rng.float()) }
  })

  check_limits(controller)
}

fn random_flow(edit rng: random.Rng, has_hub: Bool) -> Flow {
  var resources = List.filled_by(5, _ => "{rng.below(resource_count)}")
  if has_hub { resources[0] = "0" }
  Flow { resources, weight: 1.0 + 4.0 * rng.float(), max_rate: 1.0 + 999.0 * rng.float() }
}

fn report_and_update(edit controller: Controller, edit rng: random.Rng) {
  now = Clock.monotonic()
  for name in controller.resource_names() {
    controller.report(name, Report { load: 2.0 * rng.float(), capacity: 1.0, measured_at: now })
  }

  controller.update(now)
}

fn check_rate(controller: Controller, flow: Str) {
  if not controller.rate(flow) > 0.0 { fail Miss.starved(flow) }
}

fn check_limits(controller: Controller) {
  for name in controller.resource_names() {
    limit = controller.limit(name) else panic("every resource has a limit")
    if not controller.granted(name) <= 1.000001 * limit { fail Miss.over_limit(name) }
  }
}

fn timed(title: Str, most: Duration, tries: Int = 1, work: fn() fails Miss | congestion.Problem) {
  for _ in 0..tries {
    start = Clock.monotonic()
    work()
    taken = Clock.monotonic() - start
    Console.print("  {title}: {taken.ms()} ms")
    if taken <= most { return }
  }

  fail Miss.too_slow(title)
}
