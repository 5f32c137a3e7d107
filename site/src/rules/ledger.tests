const nuts = Thing.food(:nuts, 1)
const tomato = Thing.food(:tomato, 2)
const knife = Thing.tool(:knife)
const board = Thing.tool(:oak_board)

test "a touch passes traces both ways" {
  var ledger = Ledger()
  ledger.touch(knife, :food(:fish, 3))
  ledger.touch(nuts, knife)
  expect ledger.traces_on(knife) == Traces { nuts: true, fish: true }
  expect ledger.traces_on(nuts) == Traces { nuts: true, fish: true }
  expect ledger.traces_on(:food(:nuts, 4)) == Traces { nuts: true }
}

test "a trace doesn't travel back in time" {
  var ledger = Ledger()
  ledger.touch(knife, tomato)
  ledger.touch(knife, nuts)
  expect ledger.traces_on(tomato) == Traces {}
}

test "washing the knife leaves the board as it was" {
  var ledger = Ledger()
  ledger.touch(knife, nuts)
  ledger.touch(knife, board)
  ledger.wash(:tool(:knife))
  expect ledger.traces_on(knife) == Traces {}
  expect ledger.traces_on(board) == Traces { nuts: true }
  expect ledger.traces_after(2, knife) == Traces { nuts: true }
}

test "each entry has the time at which it was made, even when several share a tick" {
  var ledger = Ledger()
  ledger.touch(knife, nuts)
  for _ in 0..7 { ledger.tick() }
  ledger.wash(:tool(:knife))
  ledger.touch(knife, tomato)
  ledger.tick()
  ledger.touch(knife, board)
  expect ledger.entries.map(entry => entry.time) == [0, 7, 7, 8]
}

test "his hands start clean, carry traces both ways, and are washed alone" {
  var ledger = Ledger()
  ledger.touch(knife, :food(:fish, 3))
  expect not ledger.is_used(:hands) and ledger.traces_on(:hands) == Traces {}
  for thing in [nuts, knife] { ledger.touch(:hands, thing, actor: :apprentice) }
  expect ledger.is_used(:hands) and ledger.traces_on(:hands) == Traces { nuts: true, fish: true }
  ledger.wash(:hands)
  expect not ledger.is_used(:hands) and ledger.traces_on(:hands) == Traces {}
  expect ledger.traces_on(knife) == Traces { nuts: true, fish: true }
}
