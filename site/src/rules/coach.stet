// The chef's advice in training. The chef can see every trace, and never takes a risk.
import ./inspector { Gaze, has_stray_trace, would_fail }
import ./kitchen { Food, Kitchen }
import ./menu { Part }
import ./moves { Spot, is_allowed, prep_by }
import ./things { Tool, ToolKind }
import ./traces { Traces }

pub type Advice = drag(from: Spot, to: Spot) | serve(number: Int)

// Returns none if there's nothing to do but wait.
pub fn advise(kitchen: Kitchen, gaze: Gaze) -> Advice? {
  // The chef never stands by while a swab is about to fail.
  claim if gaze is :eyeing(eyed) and has_stray_trace(kitchen, eyed) {
    match result {
      some(:drag(from, to)) => from == eyed and to is :sink | :bin and is_allowed(kitchen, from, to)
      some(:serve(number)) => eyed == :plate(number)
      none => false
    }
  }

  // Nor is a plate sent out that's unfinished, or would come back.
  claim if result is some(:serve(number)) {
    kitchen.ticket(number) is some(ticket)
      and ticket.is_complete()
      and not ticket.is_refused(kitchen.ledger)
  }

  if gaze == :searching { return wash_up(kitchen) }
  next =
    finish_plate(kitchen) else wash_up(kitchen) else advance_food(kitchen) else start_part(kitchen)
  :eyeing(spot) = gaze else return next
  if would_fail(kitchen, spot) { return clear_away(kitchen, spot) }

  // What's about to pass is best left alone.
  touches_it = next is some(:drag(from, to)) and (from == spot or to == spot)
  if touches_it { wash_up(kitchen) } else { next }
}

fn clear_away(kitchen: Kitchen, spot: Spot) -> Advice {
  match spot {
    :tool(tool) if not kitchen.foods.has(tool) => :drag(spot, :sink)
    :hands => :drag(spot, :sink)
    :plate(number)
      if kitchen.ticket(number) is some(ticket)
        and ticket.is_complete()
        and not ticket.is_refused(kitchen.ledger) => :serve(number)
    else => :drag(spot, :bin)
  }
}

fn finish_plate(kitchen: Kitchen) -> Advice? {
  for ticket in kitchen.rail {
    if ticket.is_refused(kitchen.ledger) { return :drag(:plate(ticket.number), :bin) }
    if ticket.is_complete() { return :serve(ticket.number) }
  }

  none
}

fn advance_food(kitchen: Kitchen) -> Advice? {
  for surface, food in kitchen.foods {
    (number, part) = purpose(kitchen, surface, food) else return :drag(:tool(surface), :bin)
    if food.prep != part.prep {
      utensil = safe_tools(kitchen)
          .first_where(tool => prep_by(tool.kind, surface.kind) == part.prep)
        else continue
      return :drag(:tool(utensil), :tool(surface))
    }

    if is_allowed(kitchen, :tool(surface), :plate(number)) {
      return :drag(:tool(surface), :plate(number))
    }
  }

  none
}

// The oldest order that can safely use this food, and what it should become.
fn purpose(kitchen: Kitchen, surface: Tool, food: Food) -> (Int, Part)? {
  for ticket in kitchen.rail {
    if kitchen.ledger.traces_on(food.thing()).overlaps(ticket.order.forbids) { continue }
    for part in ticket.order.dish.parts() {
      if not ticket.needs(part) or part.ingredient != food.ingredient { continue }
      can_become = surface.kind == surface_for(part) and food.can_be_worked_on(surface)
      if food.prep == part.prep or can_become { return (ticket.number, part) }
    }
  }

  none
}

fn wash_up(kitchen: Kitchen) -> Advice? {
  tool = try idle_tools(kitchen).first_where(idle => is_tainted(kitchen, idle))
  :drag(:tool(tool), :sink)
}

fn start_part(kitchen: Kitchen) -> Advice? {
  ticket = try kitchen.rail.first()
  for part in ticket.order.dish.parts() {
    is_started = kitchen.foods.any((_, food) => food.ingredient == part.ingredient)
    if is_started or not ticket.needs(part) { continue }
    surface = safe_tools(kitchen).first_where(tool => tool.kind == surface_for(part)) else continue
    return :drag(:crate(part.ingredient), :tool(surface))
  }

  none
}

fn surface_for(part: Part) -> ToolKind {
  if part.prep is :fried | :stirred { :pan } else { :board }
}

fn idle_tools(kitchen: Kitchen) -> List<Tool> {
  Tool.all.filter(tool => not kitchen.is_washing(:tool(tool)) and not kitchen.foods.has(tool))
}

fn safe_tools(kitchen: Kitchen) -> List<Tool> {
  idle_tools(kitchen).filter(tool => not is_tainted(kitchen, tool))
}

fn is_tainted(kitchen: Kitchen, tool: Tool) -> Bool {
  kitchen.ledger.traces_on(:tool(tool)) != Traces {}
}
