import ./cook { make, pass_seconds }
import ./service { Service }
import ./things { Thing, Tool }

fn activity_at(edit service: Service, tick: Int) -> Activity {
  while service.now() < tick { service.tick() }
  service.apprentice.activity
}

test "he opens with the nuts and the knife, and idles through two impossible turns" (seed: u16) {
  var service = Service(:sunday, seed)
  expected: List<(Int, Activity)> = [
    (49, :idle), (50, :warning(:raid(:nuts))), (79, :warning(:raid(:nuts))),
    (80, :did(:raid(:nuts))), (129, :did(:raid(:nuts))), (130, :warning(:borrow(:knife))),
    (160, :did(:borrow(:knife))), (210, :idle), (290, :idle), (369, :idle),
  ]
  for (tick, activity) in expected { expect activity_at(edit service, tick) == activity }
  expect Tool.all.filter(tool => service.kitchen.ledger.is_used(:tool(tool))) == [:knife]
  expect activity_at(edit service, 370) is :warning(:raid(_) | :borrow(_))
}

test "food that comes after a warning was due isn't tasted" {
  var service = Service(:sunday, 1)
  pass_seconds(edit service, 21)
  _ = service.drag(:crate(:fish), :tool(:oak_board))
  expect activity_at(edit service, 240) == :idle
  expect not service.kitchen.ledger.is_used(:tool(:spoon))
}

test "he straightens a plate that was replaced during his warning, only if it's been started" {
  is_restarted = each(true, false)
  var service = Service(:sunday, 1)
  make(edit service, :sliced_tomato, 1)
  expect activity_at(edit service, 300) == :warning(:straighten(1))
  _ = service.drag(:plate(1), :bin)
  if is_restarted { make(edit service, :sliced_tomato, 1) }
  expected: Activity = if is_restarted { :did(:straighten(1)) } else { :missed(:straighten(1)) }
  expect activity_at(edit service, 320) == expected
}

test "his turn stands still while he queues, as well as while he washes" {
  var service = Service(:sunday, 1)
  pass_seconds(edit service, 14)
  _ = service.drag(:tool(:spoon), :sink)
  _ = service.drag(:hands, :sink)
  expect activity_at(edit service, 259) == :warning(:borrow(:knife))
  expect activity_at(edit service, 260) == :did(:borrow(:knife))
}

test "a knife that leaves the sink at the instant of his warning can be borrowed" {
  var service = Service(:sunday, 1)
  pass_seconds(edit service, 8)
  _ = service.drag(:tool(:knife), :sink)
  expect activity_at(edit service, 130) == :warning(:borrow(:knife))
}

test "his turn stands still for the three seconds before each swab" (seed: u16) {
  var service = Service(:sunday, seed)
  pass_seconds(edit service, 135)
  times = service.kitchen.ledger.entries.map(entry => entry.time)
  expect times.filter(time => time >= 800) == [800, 880, 990, 1100, 1210, 1320]
}

test "an eggy plate and his nutty hands each get the other's trace" {
  var service = Service(:sunday, 1)
  _ = service.drag(:crate(:egg), :tool(:iron_pan))
  _ = service.drag(:tool(:iron_pan), :bin)
  make(edit service, :toast, 1)
  things = [Thing.hands, service.kitchen.rail[0].plate()]
  _ = activity_at(edit service, 319)
  expect things.map(thing => service.kitchen.ledger.traces_on(thing).list()) == [[:nuts], [:egg]]
  service.tick()
  expect things.all(thing => service.kitchen.ledger.traces_on(thing).list() == [:nuts, :egg])
}

test "he straightens a plate at the very instant that its guest leaves" {
  var service = Service(:sunday, 1)
  make(edit service, :sliced_tomato, 1)
  pass_seconds(edit service, 8)
  for tool in Tool.all[..4] { _ = service.drag(:tool(tool), :sink) }
  pass_seconds(edit service, 2)
  _ = service.drag(:hands, :sink)
  expect activity_at(edit service, 549) == :warning(:straighten(1))
  expect activity_at(edit service, 550) == :did(:straighten(1)) and service.count(:walked_out) == 1
}
