// How limits are set and shared, while the prices hold still.
import congestion { Controller, Flow, Report, Settings }

const start = MonotonicTime.distant_past() + 24h

fn job(
  resources: List<Text> = ["disk"],
  weight: F64 = 1.0,
  min_rate: F64 = 0.0,
  max_rate: F64 = 1e3,
) -> Flow {
  Flow { resources, weight, min_rate, max_rate }
}

// A disk and a link, and flows that are named a, b, c and d.
fn sharing(flows: [Flow], disk_price: F64 = 0.0, link_price: F64 = 0.0) -> Controller {
  var controller = Controller.new(Settings { max_age: 5s })
  controller.add_resource("link", link_price)
  controller.add_resource("disk", disk_price)
  for at, flow in flows { controller.set_flow(["a", "b", "c", "d"][at], flow) }
  controller
}

fn limit_and_update(edit controller: Controller, resource: Str, limit: F64) {
  controller.set_limit(resource, limit)
  controller.update(start)
}

fn rates(controller: Controller) -> List<F64> {
  controller.flow_names().sorted().map(name => controller.rate(name))
}

// A dash stands for a flow that nothing holds.
fn holders(controller: Controller) -> Text {
  controller.flow_names().sorted().map(name => controller.held_by(name) else "-").join(" ")
}

test "a limit is shared by weight until it's cleared" {
  var controller = sharing([job(), job(weight: 3.0)])
  limit_and_update(edit controller, "disk", 120.0)
  expect rates(controller) == [30.0, 90.0] and holders(controller) == "disk disk"
  expect controller.granted("disk") == 120.0 and controller.granted("link") == 0.0
  expect controller.bottleneck("a") is none and controller.bottleneck("b") is none

  controller.clear_limit("disk")
  if each(false, true) { controller.update(start) }
  expect controller.limit("disk") is none
  expect rates(controller) == [1e3, 1e3] and holders(controller) == "- -"
  expect controller.granted("disk") == 2e3 and controller.granted("link") == 0.0
}

test "a bad limit or an unknown name is refused, and changes nothing" {
  bad = each(-1.0, F64.infinity(), F64.nan())
  var controller = sharing([job(), job(weight: 3.0)])
  limit_and_update(edit controller, "disk", 120.0)
  expect controller.set_limit("disk", bad) fails :bad_limit
  expect controller.set_limit("tape", 1.0) fails :unknown_resource("tape")
  expect controller.clear_limit("tape") fails :unknown_resource("tape")
  expect controller.limit("tape") fails :unknown_resource("tape")
  expect controller.granted("tape") fails :unknown_resource("tape")
  expect controller.held_by("z") fails :unknown_flow("z")
  expect controller.limit("disk") == 120.0 and rates(controller) == [30.0, 90.0]
}

test "a bad limit for an unknown name is refused as a bad limit" {
  var controller = sharing([])
  expect controller.set_limit("tape", -1.0) fails :bad_limit
}

test "with no limit, the granted total can be infinite, and clearing the limit isn't refused" {
  var controller = sharing(List.filled(2, job(max_rate: F64.max_value())))
  expect controller.granted("disk") == F64.infinity()
  expect controller.clear_limit("disk") succeeds
}

test "a new resource has no limit, even under a removed one's name" {
  var controller = sharing([])
  expect controller.limit("disk") is none
  controller.set_limit("disk", 0.0)
  controller.set_limit("link", 7.0)
  controller.remove_resource("disk")
  controller.add_resource("disk")
  controller.set_flow("a", job())
  expect controller.limit("disk") is none and controller.limit("link") == 7.0
  expect rates(controller) == [1e3]
}

test "a flow's share stays within its bounds, and minimums win over the limit" {
  var controller = sharing([job(max_rate: 5.0), job(min_rate: 60.0), job(), job(weight: 4.0)])
  limit_and_update(edit controller, "disk", 120.0)
  expect rates(controller) == [5.0, 60.0, 11.0, 44.0] and holders(controller) == "- disk disk disk"

  limit_and_update(edit controller, "disk", each(50.0, 0.0))
  expect rates(controller) == [0.0, 60.0, 0.0, 0.0] and controller.granted("disk") == 60.0
}

// The flows get 10, 90 and 20.
fn disk_and_link() -> Controller {
  var controller = sharing([job(["disk", "link"]), job(), job(["link"], 2.0)])
  controller.set_limit("link", 30.0)
  limit_and_update(edit controller, "disk", 100.0)
  controller
}

test "a flow stops at the first of its limits to be used up, and leaves the rest to others" {
  var controller = disk_and_link()
  expect rates(controller) == [10.0, 90.0, 20.0] and holders(controller) == "link disk link"

  limit_and_update(edit controller, "disk", 12.0)
  expect rates(controller) == [6.0, 6.0, 24.0] and holders(controller) == "disk disk link"
}

test "a limit only holds the flows whose priced rates are above their shares" {
  var controller = sharing([job(["disk", "link"]), job()], 0.01, 0.04)
  for (limit, a, b, held) in [(70.0, 20.0, 50.0, "- disk"), (30.0, 15.0, 15.0, "disk disk")] {
    limit_and_update(edit controller, "disk", limit)
    expect rates(controller) == [a, b] and holders(controller) == held
    expect controller.bottleneck("a") == "link"
    expect controller.price("disk") == 0.01 and controller.price("link") == 0.04
  }
}

test "a tie between limits goes to the name that sorts first" {
  (disk, link) = each((30.0, 10.0), (0.0, 0.0), (0.3, 0.1), (2.1, 0.7))
  var controller = sharing([job(["link", "disk"]), job(weight: 2.0)])
  controller.set_limit("link", link)
  limit_and_update(edit controller, "disk", disk)
  expect controller.held_by("a") == "disk"
}

test "a flow at its minimum is held by the limit that was used up first" {
  var controller = sharing([job(["disk", "link"], min_rate: 60.0), job(), job(["link"])])
  controller.set_limit("link", 63.0)
  limit_and_update(edit controller, "disk", 65.0)
  expect rates(controller) == [60.0, 5.0, 3.0] and holders(controller) == "link disk link"
}

test "a limit applies when the reports are stale" {
  var controller = sharing([job()])
  controller.report("disk", Report { load: 9.0, capacity: 1.0, measured_at: start - 1h })
  limit_and_update(edit controller, "disk", 120.0)
  expect controller.is_stale("disk", start) and rates(controller) == [120.0]
}

test "a limit holds from the moment that it's set or lowered" {
  var controller = sharing([job(), job(weight: 3.0)])
  controller.set_limit("disk", 120.0)
  expect rates(controller) == [30.0, 90.0] and holders(controller) == "disk disk"
  controller.set_limit("disk", 40.0)
  expect rates(controller) == [10.0, 30.0]
}

test "easing one limit doesn't let its flows surge past another" {
  var controller = disk_and_link()
  match each(0..3) {
    0 => controller.clear_limit("link")
    1 => controller.set_limit("link", 900.0)
    else => controller.set_flow("c", job(["link"], 0.01))
  }

  expect controller.rate("a") > 10.0 and controller.granted("disk") <= 100.0
}

test "a new flow starts at once in the room that a minimum has left" {
  var controller = sharing([job(["disk", "link"]), job(), job(["link"], min_rate: 30.0)])
  controller.set_limit("link", 30.0)
  limit_and_update(edit controller, "disk", 100.0)
  expect rates(controller) == [0.0, 100.0, 30.0]

  controller.remove_flow("c")
  controller.set_flow("d", job(["link"]))
  expect controller.rate("d") == 15.0 and controller.granted("disk") <= 100.0
}

test "a new flow slows nobody if they all fit at their priced rates" {
  var controller = sharing([job(), job(weight: 50.0, max_rate: 1.0)], disk_price: 0.01)
  limit_and_update(edit controller, "disk", 120.0)
  controller.set_flow("c", job(max_rate: 19.0))
  expect rates(controller) == [100.0, 1.0, 19.0]
}

test "repeating a declaration, or changing some other resource, leaves the shares alone" {
  var controller = disk_and_link()
  controller.set_flow("a", job(["link", "disk"]))
  controller.set_limit("disk", 100.0)
  controller.add_resource("tape")
  controller.set_limit("tape", 5.0)
  controller.set_flow("d", job(["tape"]))
  controller.clear_limit("tape")
  expect rates(controller) == [10.0, 90.0, 20.0, 1e3]
}

test "a huge flow that comes and goes leaves no trace" {
  var controller = sharing([job(min_rate: 60.0), job()])
  controller.set_limit("disk", 90.0)
  controller.set_flow("c", job(weight: 1e30, min_rate: 1e30, max_rate: 1e30))
  controller.set_flow("c", job())
  expect rates(controller) == [60.0, 10.0, 10.0]
}
