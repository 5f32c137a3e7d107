// What each move, deed and tick must do to the kitchen, stated apart from the code that does it.
import ./clock { second }
import ./deeds { Deed }
import ./kitchen { Kitchen }
import ./moves { Move }
import ./things { Thing, Tool }
import ./tickets { Ticket }
import ./ledger { Entry, knows_none_after }

pub spec fn makes_move(before: Kitchen, after: Kitchen, move: Move) -> Bool {
  records_touches(before, after, move)
    and moves_food(before, after, move)
    and changes_plates(before, after, move)
    and fills_sink(before, after, move)
}

spec fn food_on(kitchen: Kitchen, surface: Tool) -> Thing? {
  food = try kitchen.foods.get(surface)
  Thing.food(food.ingredient, food.id)
}

// The ledger gains the move's touches, in order and at the present time, and nothing more.
spec fn records_touches(before: Kitchen, after: Kitchen, move: Move) -> Bool {
  now = before.ledger.now
  entries = after.ledger.entries
  start = before.ledger.entries.size
  match move {
    :put(_, surface) => entries.size == start + 1
      and food_on(after, surface) is some(food)
      and entries[start].is_touch(now, :cook, food, :tool(surface))
    :work(utensil, surface, _) => entries.size == start + 2
      and food_on(before, surface) is some(food)
      and entries[start].is_touch(now, :cook, :tool(utensil), food)
      and entries[start + 1].is_touch(now, :cook, :tool(utensil), :tool(surface))
    :plate(surface, number, _) => entries.size == start + 1
      and food_on(before, surface) is some(food)
      and any ticket in before.rail {
        ticket.number == number
          and entries[start].is_touch(now, :cook, food, :plate(ticket.plate_id))
      }
    :wash(_) | :discard(_) | :replace_plate(_) => entries.size == start
  }
}

// Food is still the same piece after it's moved or cut, so it can't shed its traces that way.
spec fn moves_food(before: Kitchen, after: Kitchen, move: Move) -> Bool {
  every tool: Tool {
    was = food_on(before, tool)
    food = food_on(after, tool)
    match move {
      :put(:crate(ingredient), surface) if tool == surface =>
        was is none and food is some(:food(taken, _)) and taken == ingredient
      :put(:surface(other), surface) if tool == surface =>
        was is none and food == food_on(before, other)
      :put(:surface(emptied), _) | :plate(emptied, _, _) | :discard(emptied) if tool == emptied =>
        food is none
      else => food == was
    }
  }
}

// A plate gains a part only from food of that kind, and is swapped only when it's thrown out.
// Nothing else about a ticket changes.
spec fn changes_plates(before: Kitchen, after: Kitchen, move: Move) -> Bool {
  after.rail.size == before.rail.size and every i, was in before.rail {
    ticket = after.rail[i]
    match move {
      :plate(surface, number, part) if was.number == number => ticket
          == Ticket { ..was, plated: ticket.plated }
        and ticket.plated == was.plated + [part]
        and before.foods.get(surface) is some(food)
        and (food.ingredient, food.prep) == (part.ingredient, part.prep)
        and (part == was.order.dish.main or part == was.order.dish.side)
        and not was.plated.has(part)
      :replace_plate(number) if was.number == number => ticket
        == Ticket { ..was, plate_id: ticket.plate_id, plated: [] }
      else => ticket == was
    }
  }
}

// Whatever is sent to be washed joins the back of the queue, and no other move changes that.
spec fn fills_sink(before: Kitchen, after: Kitchen, move: Move) -> Bool {
  :wash(item) = move else return after.sink == before.sink
  added = after.sink.last() else return false
  after.sink == before.sink + [added]
    and added.item == item
    and if before.sink.is_empty() { added.done_at == before.ledger.now + 5 * second }
}

// The ledger gains the deed's touches, in order and in the apprentice's name. Nothing is moved.
pub spec fn does_deed(before: Kitchen, after: Kitchen, deed: Deed) -> Bool {
  now = before.ledger.now
  entries = after.ledger.entries
  start = before.ledger.entries.size
  is_recorded = match deed {
    :raid(ingredient) => entries.size == start + 1
      and entries[start].event is :touch(touch)
      and touch.first is :food(_, id)
      and entries[start].is_touch(now, :apprentice, :food(ingredient, id), :hands)
      and knows_none_after(before.ledger.entries, id - 1)
    :borrow(tool) =>
      entries.size == start + 1 and entries[start].is_touch(now, :apprentice, :hands, :tool(tool))
    :taste(surface) => entries.size == start + 3
      and food_on(before, surface) is some(food)
      and entries[start].is_touch(now, :apprentice, :hands, :tool(:spoon))
      and entries[start + 1].is_touch(now, :apprentice, :tool(:spoon), food)
      and entries[start + 2].is_touch(now, :apprentice, :tool(:spoon), :tool(surface))
    :straighten(number) => entries.size == start + 1
      and before.ticket(number) is some(ticket)
      and entries[start].is_touch(now, :apprentice, :hands, :plate(ticket.plate_id))
  }

  is_recorded
    and after.ledger.now == now
    and before.ledger.entries.is_prefix_of(entries)
    and identical(after.foods, before.foods)
    and after.sink == before.sink
    and after.rail == before.rail
}

pub spec fn passes_tick(before: Kitchen, after: Kitchen) -> Bool {
  now = after.ledger.now
  if now != before.ledger.now + 1 or not identical(after.foods, before.foods) { return false }
  if before.sink.first() is some(front) and front.done_at == now {
    after.ledger.entries == before.ledger.entries + [Entry { time: now, event: :wash(front.item) }]
      and after.sink == before.sink[1..]
  } else {
    after.ledger.entries == before.ledger.entries and after.sink == before.sink
  }
}
