// What each move must do to the kitchen, stated apart from the code that does it.
import ./kitchen { Kitchen }
import ./moves { Move }
import ./things { Thing, Tool }
import ./tickets { Ticket }

spec fn food_on(kitchen: Kitchen, surface: Tool) -> Thing? {
  food = try kitchen.foods.get(surface)
  Thing.food(food.ingredient, food.id)
}

// The ledger gains the move's touches, in order and at the present time, and nothing more.
pub spec fn records_touches(before: Kitchen, after: Kitchen, move: Move) -> Bool {
  now = before.ledger.now
  entries = after.ledger.entries
  start = before.ledger.entries.size
  match move {
    :put(_, surface) => entries.size == start + 1
      and food_on(after, surface) is some(food)
      and entries[start].is_touch(now, food, :tool(surface))
    :work(utensil, surface, _) => entries.size == start + 2
      and food_on(before, surface) is some(food)
      and entries[start].is_touch(now, :tool(utensil), food)
      and entries[start + 1].is_touch(now, :tool(utensil), :tool(surface))
    :plate(surface, number, _) => entries.size == start + 1
      and food_on(before, surface) is some(food)
      and any ticket in before.rail {
        ticket.number == number and entries[start].is_touch(now, food, :plate(ticket.plate_id))
      }
    :wash(_) | :discard(_) | :replace_plate(_) => entries.size == start
  }
}

// Food is still the same piece after it's moved or cut, so it can't shed its traces that way.
pub spec fn moves_food(before: Kitchen, after: Kitchen, move: Move) -> Bool {
  every tool: Tool {
    was = food_on(before, tool)
    food = food_on(after, tool)
    match move {
      :put(:crate(ingredient), surface) if tool == surface =>
        was is none and food is some(:food(taken, _)) and taken == ingredient
      :put(:surface(other), surface) if tool == surface =>
        was is none and food == food_on(before, other)
      :put(:surface(emptied), _) | :plate(emptied, _, _) | :discard(emptied) if tool == emptied =>
        food is none
      else => food == was
    }
  }
}

// A plate gains a part only from food of that kind, and is swapped only when it's thrown out.
// Nothing else about a ticket changes.
pub spec fn changes_plates(before: Kitchen, after: Kitchen, move: Move) -> Bool {
  after.rail.size == before.rail.size and every i, was in before.rail {
    ticket = after.rail[i]
    match move {
      :plate(surface, number, part) if was.number == number => ticket
          == Ticket { ..was, plated: ticket.plated }
        and ticket.plated == was.plated + [part]
        and before.foods.get(surface) is some(food)
        and (food.ingredient, food.prep) == (part.ingredient, part.prep)
        and (part == was.order.dish.main or part == was.order.dish.side)
        and not was.plated.has(part)
      :replace_plate(number) if was.number == number => ticket
        == Ticket { ..was, plate_id: ticket.plate_id, plated: [] }
      else => ticket == was
    }
  }
}
