import ./menu { Order }
import ./things { Thing }
import ./traces { Trace }

// There's fish on the oak board, the cleaver is in the sink, and one of two plates is started.
fn busy_kitchen() -> Kitchen {
  var kitchen = Kitchen(has_apprentice: true)
  for _ in 0..2 { kitchen.add_ticket(Order { dish: :bruschetta }, 600) }
  _ = kitchen.drag(:crate(:tomato), :tool(:green_board))
  _ = kitchen.drag(:tool(:cleaver), :tool(:green_board))
  _ = kitchen.drag(:tool(:green_board), :plate(1))
  _ = kitchen.drag(:tool(:cleaver), :sink)
  _ = kitchen.drag(:crate(:fish), :tool(:oak_board))
  kitchen
}

fn traces(kitchen: Kitchen, thing: Thing) -> List<Trace> { kitchen.ledger.traces_on(thing).list() }

test "what he raids goes on to the tool that he borrows, and the plate that he straightens" {
  var kitchen = busy_kitchen()
  for deed in [Deed.raid(:egg), :borrow(:knife), :straighten(1)] { expect kitchen.meddle(deed) }
  for thing in [Thing.hands, :tool(:knife), kitchen.rail[0].plate()] {
    expect traces(kitchen, thing) == [:egg]
  }

  expect kitchen.rail == busy_kitchen().rail and kitchen.foods == busy_kitchen().foods
}

test "a taste takes nothing back to his hands, and leaves the food as it was" {
  var kitchen = busy_kitchen()
  _ = kitchen.drag(:tool(:oak_board), :tool(:iron_pan))
  foods = copy kitchen.foods
  kitchen.tick()
  for deed in [Deed.raid(:nuts), :taste(:iron_pan)] { expect kitchen.meddle(deed) }
  expect traces(kitchen, :hands) == [:nuts] and kitchen.foods == foods
  for thing in [Thing.tool(:spoon), :tool(:iron_pan), foods.values()[0].thing()] {
    expect traces(kitchen, thing) == [:nuts, :fish]
  }
}

test "an impossible deed touches nothing" {
  var kitchen = busy_kitchen()
  expect not kitchen.meddle(:taste(:green_board))
  _ = kitchen.drag(:tool(:spoon), :sink)
  deeds: List<Deed> = [
    :raid(:bread), :borrow(:cleaver), :borrow(:oak_board), :taste(:oak_board), :straighten(2),
    :straighten(3),
  ]
  for deed in deeds { expect not kitchen.meddle(deed) }
  expect kitchen.ledger == busy_kitchen().ledger
}

test "he picks evenly among the possible kinds, and then among their targets" {
  kitchen = busy_kitchen()
  var rng = random.new(1), counts = Map<Deed, Int>()
  for _ in 0..6000 { counts.get_or_insert(random_deed(edit rng, kitchen), 0) += 1 }
  expect counts.size == 3 + 5 + 1 + 1
  for deed, count in counts {
    share = match deed {
      :raid(_) => 1500 / 3
      :borrow(_) => 1500 / 5
      :taste(_) | :straighten(_) => 1500
    }

    expect deed.is_possible(kitchen) and (count - share).abs() < share / 5
  }
}
