import ./cook { fill_oldest, make, pass_seconds, wash }

test "an unwashed spoon sends the second plate back, and the case says how" {
  var service = Service(:training, 1)
  expect fill_oldest(edit service) == :enjoyed
  wash(edit service, [:iron_pan])
  expect fill_oldest(edit service) == :returned

  // Washing the evidence afterward doesn't change the case.
  wash(edit service, [:spoon])
  [chain] = service.files[0].case.chains(service.kitchen.ledger) else panic("expected one chain")
  expect chain.trace == :egg
  expect chain.links.map(link => link.time) == [0, 110, 110]
  expect chain.links[0].to == :tool(:spoon)
}

test "washing the spoon and the pan saves the second plate" {
  var service = Service(:training, 1)
  _ = fill_oldest(edit service)
  wash(edit service, [:iron_pan, :spoon])
  expect fill_oldest(edit service) == :enjoyed
  expect service.count(:enjoyed) == 2 and service.files == []
}

test "half a dish can't be served, and a whole one can't be served twice" {
  var service = Service(:training, 1)
  make(edit service, :toast, 1)
  expect service.serve(1) is none
  make(edit service, :soft_scramble, 1)
  expect service.serve(1) == :enjoyed
  expect service.serve(1) is none
}

test "if nobody cooks, every guest walks out and the night ends" (seed: u16) {
  var service = Service(:saturday, seed)

  // The last of 17 orders comes at 176 seconds, and waits for 44.
  pass_seconds(edit service, 219)
  expect not service.is_over()
  pass_seconds(edit service, 5)
  expect service.is_over() and service.now() == 2200
  expect service.count(:walked_out) == 17
}

test "the inspector comes halfway through, and a failed swab opens a case" {
  var service = Service(:training, 1)
  _ = fill_oldest(edit service)
  pass_seconds(edit service, 56)
  expect service.inspector.swabs == []
  pass_seconds(edit service, 1)
  expect service.files.map(file => file.case.time) == [630]
  expect service.tally() == Tally { enjoyed: 1, failed_swabs: 1 }
}
