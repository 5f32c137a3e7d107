import ./moves { Refusal, spots }
import ./traces { Traces }

const board = Spot.tool(:oak_board)
const pan = Spot.tool(:iron_pan)
const knife = Spot.tool(:knife)
const spoon = Spot.tool(:spoon)

fn after(drags: [(Spot, Spot)]) -> Kitchen {
  var kitchen = Kitchen()
  kitchen.add_ticket(Order { dish: :bruschetta }, 60 * second)
  for (from, to) in drags { _ = kitchen.drag(from, to) }
  kitchen
}

fn wait(edit kitchen: Kitchen, ticks: Int) {
  for _ in 0..ticks { kitchen.tick() }
}

fn tainted_tools(kitchen: Kitchen) -> List<Tool> {
  Tool.all.filter(tool => kitchen.ledger.traces_on(:tool(tool)) != Traces {})
}

test "a knife picks up what the board had, whichever is dragged to the other" {
  start: List<(Spot, Spot)> = [(:crate(:nuts), board), (board, :bin), (:crate(:tomato), board)]
  kitchen = after(start + [each((knife, board), (board, knife))])
  expect tainted_tools(kitchen) == [:oak_board, :knife]
  expect kitchen.foods.get(:oak_board)?.prep == :chopped
}

test "the sink washes one tool at a time, and keeps each until it's clean" {
  var kitchen =
    after([(:crate(:fish), board), (knife, board), (board, :bin), (knife, :sink), (board, :sink)])
  wait(edit kitchen, 49)
  expect kitchen.drag(knife, :sink) fails Refusal.in_sink(:knife)
  expect tainted_tools(kitchen) == [:oak_board, :knife]
  wait(edit kitchen, 1)
  expect tainted_tools(kitchen) == [:oak_board]
  wait(edit kitchen, 49)
  expect kitchen.drag(:crate(:bread), board) fails Refusal.in_sink(:oak_board)
  wait(edit kitchen, 1)
  expect tainted_tools(kitchen) == [] and kitchen.sink == []
}

test "food stays in the pan for three seconds" {
  var kitchen = after([(:crate(:bread), pan)])
  wait(edit kitchen, 29)
  expect kitchen.drag(pan, :plate(1)) fails Refusal.still_cooking
  expect kitchen.drag(pan, board) fails Refusal.still_cooking
  wait(edit kitchen, 1)
  expect kitchen.drag(pan, :plate(1)) == :plate(:iron_pan, 1, :toast)
}

test "a binned plate is replaced by a clean one" {
  var kitchen = after([
    (:crate(:egg), board),
    (board, :bin),
    (:crate(:tomato), board),
    (knife, board),
    (board, :plate(1)),
  ])
  expect kitchen.ledger.traces_on(kitchen.rail[0].plate()) == Traces { egg: true }
  _ = kitchen.drag(:plate(1), each(Spot.bin, Spot.sink))
  expect kitchen.ledger.traces_on(kitchen.rail[0].plate()) == Traces {}
  expect kitchen.rail[0].plated == []
}

test "a move that makes no sense is refused with its reason" {
  var kitchen = after([(:crate(:avocado), board)])
  expect kitchen.drag(:crate(:fish), board) fails Refusal.occupied(:oak_board)
  expect kitchen.drag(board, :sink) fails Refusal.occupied(:oak_board)
  expect kitchen.drag(board, pan) fails Refusal.not_on_menu(:avocado, :fried)
  expect kitchen.drag(board, :plate(1)) fails Refusal.not_prepared
  expect kitchen.drag(spoon, pan) fails Refusal.nothing_on(:iron_pan)
  expect kitchen.drag(spoon, :bin) fails Refusal.does_not_fit
  _ = kitchen.drag(spoon, board)
  expect kitchen.drag(knife, board) fails Refusal.already_prepared
  expect kitchen.drag(board, :plate(1)) fails Refusal.not_ordered(:guacamole)
  expect kitchen.drag(board, :plate(2)) fails Refusal.ticket_gone
}

test "food that's been cut or mashed can't go in a pan" {
  var kitchen = after([(:crate(:tomato), board), (knife, board)])
  expect kitchen.drag(board, pan) fails Refusal.already_prepared
  kitchen = after([(:crate(:potato), board), (spoon, board)])
  expect kitchen.drag(board, pan) fails Refusal.already_prepared
}

test "the apprentice queues like a tool, but only once his hands are used" {
  var kitchen = Kitchen(has_apprentice: true)
  expect kitchen.drag(:hands, :sink) fails Refusal.hands_clean
  for deed in [Deed.raid(:nuts), :borrow(:oak_board)] { _ = kitchen.meddle(deed) }
  for spot in [knife, :hands, spoon] { _ = kitchen.drag(spot, :sink) }
  expect kitchen.sink.map(washing => washing.done_at) == [50, 100, 150]
  wait(edit kitchen, 99)
  expect kitchen.drag(:hands, :sink) fails Refusal.hands_in_sink
  expect kitchen.ledger.traces_on(:hands) == Traces { nuts: true }
  wait(edit kitchen, 1)
  expect kitchen.drag(:hands, :sink) fails Refusal.hands_clean
  expect kitchen.ledger.traces_on(:hands) == Traces {} and tainted_tools(kitchen) == [:oak_board]
}

test "no other drag to or from the apprentice is allowed" {
  var kitchen = Kitchen(has_apprentice: true)
  kitchen.add_ticket(Order { dish: :bruschetta }, 60 * second)
  _ = kitchen.meddle(:borrow(:knife))
  for spot in spots(kitchen) {
    expect kitchen.drag(spot, :hands) fails Refusal.hands_only_wash
    if spot != :sink {
      expect kitchen.drag(:hands, spot) fails Refusal.hands_only_wash
    }
  }

  // His hands carry nothing here, and a refusal would give that away.
  expect kitchen.drag(:hands, :sink) == :wash(:hands)
}
