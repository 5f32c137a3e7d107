import ./menu { Order }
import ./things { Ingredient }
import ./traces { Trace }
import ./deeds { Deed }

const board = Spot.tool(:oak_board)
const spoon = Spot.tool(:spoon)

fn watch(edit inspector: Inspector, edit kitchen: Kitchen, ticks: Int) -> List<Case> {
  var cases = List<Case>()
  for _ in 0..ticks {
    kitchen.tick()
    if inspector.act(kitchen) is some(case) { cases.push(case) }
  }

  cases
}

fn excused_at(kitchen: Kitchen, spot: Spot) -> Traces? {
  targets(kitchen).first_where(target => target.spot == spot)?.excused
}

test "she starts with the spoon, and swabs every twelve seconds" {
  var kitchen = Kitchen(), inspector = Inspector(100, random.new(1))
  expect watch(edit inspector, edit kitchen, 400) == []
  expect inspector.swabs.map(swab => swab.time) == [130, 250, 370]
  expect inspector.swabs[0] == Swab { time: 130, spot: spoon, is_clean: true }
}

test "a nutty spoon fails" {
  var kitchen = Kitchen(), inspector = Inspector(1, random.new(1))
  _ = kitchen.drag(:crate(:nuts), board)
  _ = kitchen.drag(spoon, board)
  [case] = watch(edit inspector, edit kitchen, 31) else panic("expected one case")
  expect case.cause == :swab(spoon) and case.time == 31
}

test "if the spoon is rushed to the sink, she swabs something else" (seed: u16) {
  var kitchen = Kitchen(), inspector = Inspector(1, random.new(seed))
  _ = watch(edit inspector, edit kitchen, 1)
  expect inspector.eyeing == spoon
  _ = kitchen.drag(spoon, :sink)
  _ = watch(edit inspector, edit kitchen, 30)
  expect inspector.swabs.size == 1 and inspector.swabs[0].spot != spoon
}

test "with every tool in the sink, there's nothing to swab" {
  var kitchen = Kitchen(), inspector = Inspector(1, random.new(1))
  for tool in Tool.all { _ = kitchen.drag(:tool(tool), :sink) }
  _ = watch(edit inspector, edit kitchen, 40)
  expect inspector.swabs == [] and inspector.eyeing is none
}

test "food excuses its own trace, only where it sits" {
  var kitchen = Kitchen()
  kitchen.add_ticket(Order { dish: :ceviche }, 600)
  _ = kitchen.drag(:crate(:fish), board)
  _ = kitchen.drag(:tool(:knife), board)
  expect excused_at(kitchen, board) == Traces { fish: true }
  expect excused_at(kitchen, :plate(1)) is none
  _ = kitchen.drag(board, :plate(1))
  expect excused_at(kitchen, board) == Traces {}
  expect excused_at(kitchen, :plate(1)) == Traces { fish: true }
}

// Has her swab this spot at once, and returns the traces that her case blames, or none if it
// passes.
fn blamed_at(kitchen: Kitchen, spot: Spot) -> List<Trace>? {
  arrives_at = kitchen.now() - warning_time
  var inspector = Inspector { arrives_at, eyeing: spot, rng: random.new(1) }
  opened = inspector.act(kitchen)
  expect inspector.swabs == [Swab { time: kitchen.now(), spot, is_clean: opened is none }]
  case = try opened
  expect case.cause == :swab(spot)
  case.chains(kitchen.ledger).map(chain => chain.trace)
}

// Fish is sliced for a ceviche, on a board that had these foods on it before.
fn sashimi_after(earlier: [Ingredient]) -> Kitchen {
  var kitchen = Kitchen()
  kitchen.add_ticket(Order { dish: :ceviche }, 600)
  for ingredient in earlier {
    _ = kitchen.drag(:crate(ingredient), board)
    _ = kitchen.drag(board, :bin)
  }

  _ = kitchen.drag(:crate(:fish), board)
  _ = kitchen.drag(:tool(:knife), board)
  kitchen
}

test "fish on a clean board passes, but the knife that cut it doesn't" {
  kitchen = sashimi_after([])
  expect blamed_at(kitchen, board) is none
  expect blamed_at(kitchen, :tool(:knife)) is some([:fish])
}

test "fish on a nutty board fails, for the nuts alone" {
  expect blamed_at(sashimi_after([:nuts]), board) is some([:nuts])
}

test "a plate of fish passes, but the board that the fish has left doesn't" {
  var kitchen = sashimi_after([])
  _ = kitchen.drag(board, :plate(1))
  expect blamed_at(kitchen, :plate(1)) is none
  expect blamed_at(kitchen, board) is some([:fish])
}

test "a plate fails for each stray trace, even if its guest has no allergies" {
  var kitchen = sashimi_after([:egg, :nuts])
  _ = kitchen.drag(board, :plate(1))
  expect blamed_at(kitchen, :plate(1)) is some([:nuts, :egg])
}

test "a plate is excused by all of its dish, even the part that's still to come" {
  var kitchen = Kitchen()
  kitchen.add_ticket(Order { dish: :trout_amandine }, 600)
  _ = kitchen.drag(:crate(:fish), board)
  _ = kitchen.drag(board, :tool(:iron_pan))
  _ = kitchen.drag(:crate(:nuts), board)
  _ = kitchen.drag(:tool(:knife), board)
  _ = kitchen.drag(board, :plate(1))
  expect blamed_at(kitchen, :plate(1)) is none

  for _ in 0..3 * second { kitchen.tick() }
  _ = kitchen.drag(:tool(:iron_pan), :plate(1))
  expect blamed_at(kitchen, :plate(1)) is none
}

test "given time, she swabs every tool, every started plate and any apprentice" {
  has_apprentice = each(false, true)
  var kitchen = Kitchen(has_apprentice: has_apprentice), inspector = Inspector(1, random.new(1))
  for number in 1..=4 {
    kitchen.add_ticket(Order { dish: :bruschetta }, 600)
    _ = kitchen.drag(:crate(:tomato), board)
    _ = kitchen.drag(:tool(:knife), board)
    _ = kitchen.drag(board, :plate(number))
  }

  expect watch(edit inspector, edit kitchen, 100 * round_time) == []
  expect Set.of(inspector.swabs.map(swab => swab.spot)).size
    == 7 + 4 + (if has_apprentice { 1 } else { 0 })
}

test "any trace fails his hands, but merely being used doesn't" {
  var kitchen = Kitchen(has_apprentice: true)
  _ = kitchen.meddle(:borrow(:knife))
  expect blamed_at(kitchen, :hands) is none
  for deed in [Deed.raid(:egg), :raid(:fish), :raid(:nuts)] { _ = kitchen.meddle(deed) }
  expect blamed_at(kitchen, :hands) is some([:nuts, :fish, :egg])
}

test "if he's rushed to the sink, she swabs something else" (seed: u16) {
  var kitchen = Kitchen(has_apprentice: true), inspector = Inspector(1, random.new(seed))
  _ = kitchen.meddle(:raid(:nuts))
  _ = watch(edit inspector, edit kitchen, 1)
  expect inspector.gaze(kitchen) == :eyeing(:hands)
  _ = kitchen.drag(:hands, :sink)
  expect inspector.gaze(kitchen) == :searching
  expect watch(edit inspector, edit kitchen, 30) == []
  expect inspector.swabs.size == 1 and inspector.swabs[0].spot != :hands
}
