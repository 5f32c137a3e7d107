const egg = Thing.food(:egg, 1)
const avocado = Thing.food(:avocado, 2)
const spoon = Thing.tool(:spoon)
const pan = Thing.tool(:iron_pan)
const plate = Thing.plate(3)

// Records the touches one tick apart.
fn record(edit ledger: Ledger, touches: [(Thing, Thing)]) {
  for (first, second) in touches {
    ledger.tick()
    ledger.touch(first, second)
  }
}

fn egg_steps(ledger: Ledger, count: Int, thing: Thing) -> List<(Int, Thing, Thing)> {
  if not ledger.traces_after(count, thing).has(:egg) { panic("there's no egg to follow") }
  follow(ledger, count, thing, :egg).map(link => (link.time, link.from, link.to))
}

test "a chain has the touches that mattered, and no others" {
  var ledger = Ledger()
  record(edit ledger, [(egg, pan), (spoon, egg), (spoon, pan), (spoon, avocado), (avocado, plate)])
  expect egg_steps(ledger, 5, plate) == [(2, egg, spoon), (4, spoon, avocado), (5, avocado, plate)]
}

test "a chain never crosses a wash" {
  var ledger = Ledger()
  record(edit ledger, [(egg, pan), (spoon, egg)])
  ledger.wash(:tool(:spoon))
  record(edit ledger, [(spoon, pan)])
  expect egg_steps(ledger, 4, spoon) == [(1, egg, pan), (3, pan, spoon)]
  expect egg_steps(ledger, 2, spoon) == [(2, egg, spoon)]
}

test "a trace can come back to the tool that spread it" {
  var ledger = Ledger()
  record(edit ledger, [(spoon, egg), (spoon, pan)])
  ledger.wash(:tool(:spoon))
  record(edit ledger, [(spoon, pan)])
  expect egg_steps(ledger, 4, spoon) == [(1, egg, spoon), (2, spoon, pan), (3, pan, spoon)]
}

test "a chain passes through a plate and his hands, and says who made each link" {
  var ledger = Ledger()
  ledger.touch(egg, plate)
  ledger.touch(:hands, plate, actor: :apprentice)
  ledger.touch(:hands, spoon, actor: :apprentice)
  ledger.touch(spoon, pan)
  if not ledger.traces_after(4, pan).has(:egg) { panic("the egg reaches the pan") }
  expect follow(ledger, 4, pan, :egg).map(link => (link.actor, link.to))
    == [(:cook, plate), (:apprentice, :hands), (:apprentice, spoon), (:cook, pan)]
}

expect egg_steps(Ledger(), 0, egg) == []
