import ./menu { Order }

const board = Spot.tool(:oak_board)
const spoon = Spot.tool(:spoon)

fn watch(edit inspector: Inspector, edit kitchen: Kitchen, ticks: Int) -> List<Case> {
  var cases = List<Case>()
  for _ in 0..ticks {
    kitchen.tick()
    if inspector.act(kitchen) is some(case) { cases.push(case) }
  }

  cases
}

fn excused_at(kitchen: Kitchen, spot: Spot) -> Traces? {
  targets(kitchen).first_where(target => target.spot == spot)?.excused
}

test "she starts with the spoon, and swabs every twelve seconds" {
  var kitchen = Kitchen(), inspector = Inspector(100, random.new(1))
  expect watch(edit inspector, edit kitchen, 400) == []
  expect inspector.swabs.map(swab => swab.time) == [130, 250, 370]
  expect inspector.swabs[0] == Swab { time: 130, spot: spoon, is_clean: true }
}

test "a nutty spoon fails" {
  var kitchen = Kitchen(), inspector = Inspector(1, random.new(1))
  _ = kitchen.drag(:crate(:nuts), board)
  _ = kitchen.drag(spoon, board)
  [case] = watch(edit inspector, edit kitchen, 31) else panic("expected one case")
  expect case.cause == :swab(spoon) and case.time == 31
}

test "if the spoon is rushed to the sink, she swabs something else" (seed: u16) {
  var kitchen = Kitchen(), inspector = Inspector(1, random.new(seed))
  _ = watch(edit inspector, edit kitchen, 1)
  expect inspector.eyeing == spoon
  _ = kitchen.drag(spoon, :sink)
  _ = watch(edit inspector, edit kitchen, 30)
  expect inspector.swabs.size == 1 and inspector.swabs[0].spot != spoon
}

test "with every tool in the sink, there's nothing to swab" {
  var kitchen = Kitchen(), inspector = Inspector(1, random.new(1))
  for tool in Tool.all { _ = kitchen.drag(:tool(tool), :sink) }
  _ = watch(edit inspector, edit kitchen, 40)
  expect inspector.swabs == [] and inspector.eyeing is none
}

test "food excuses its own trace, only where it sits" {
  var kitchen = Kitchen()
  kitchen.add_ticket(Order { dish: :ceviche }, 600)
  _ = kitchen.drag(:crate(:fish), board)
  _ = kitchen.drag(:tool(:knife), board)
  expect excused_at(kitchen, board) == Traces { fish: true }
  expect excused_at(kitchen, :plate(1)) is none
  _ = kitchen.drag(board, :plate(1))
  expect excused_at(kitchen, board) == Traces {}
  expect excused_at(kitchen, :plate(1)) == Traces { fish: true }
}
