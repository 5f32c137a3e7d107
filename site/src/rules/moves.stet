// What a drag from one spot to another means, or why it isn't allowed.
import ./kitchen { Food, Kitchen }
import ./menu { Part, Prep, part_from }
import ./things { Ingredient, Tool, ToolKind, Washable }

// A plate is known by its ticket's number. A board or a pan that has food on it stands for the
// food, and the apprentice is known by his hands.
pub type Spot = crate(Ingredient) | tool(Tool) | hands | plate(number: Int) | sink | bin

pub fn home_of(item: Washable) -> Spot {
  match item {
    :tool(tool) => :tool(tool)
    :hands => :hands
  }
}

pub type Source = crate(Ingredient) | surface(Tool)

pub type Move =
  | put(source: Source, surface: Tool)
  | work(utensil: Tool, surface: Tool, prep: Prep)
  | plate(surface: Tool, number: Int, part: Part)
  | wash(Washable)
  | discard(surface: Tool)
  | replace_plate(number: Int)

// Whether this is the move that the cook asked for, by dragging from one spot to the other.
pub spec fn Move.answers(self, from: Spot, to: Spot) -> Bool {
  match self {
    :put(:crate(ingredient), surface) => from == :crate(ingredient) and to == :tool(surface)
    :put(:surface(other), surface) => from == :tool(other) and to == :tool(surface)
    :work(utensil, surface, _) => (from == :tool(utensil) and to == :tool(surface))
      or (from == :tool(surface) and to == :tool(utensil))
    :plate(surface, number, _) => from == :tool(surface) and to == :plate(number)
    :wash(item) => from == home_of(item) and to == :sink
    :discard(surface) => from == :tool(surface) and to == :bin
    :replace_plate(number) => from == :plate(number) and to is :bin | :sink
  }
}

pub type Refusal =
  | in_sink(Tool)
  | occupied(Tool)
  | nothing_on(Tool)
  | still_cooking
  | already_prepared
  | not_on_menu(ingredient: Ingredient, prep: Prep)
  | not_prepared
  | not_ordered(Part)
  | ticket_gone
  | hands_in_sink
  | hands_clean
  | hands_only_wash
  | does_not_fit

pub table prep_by(utensil: ToolKind, surface: ToolKind) -> Prep? {
  :knife | :board => :chopped
  :spoon | :board => :mashed
  :spoon | :pan   => :stirred
  _      | _      => none
}

pub fn spots(kitchen: Kitchen) -> List<Spot> {
  crates = Ingredient.all.map(ingredient => Spot.crate(ingredient))
  tools = Tool.all.map(tool => Spot.tool(tool))
  plates = kitchen.rail.map(ticket => Spot.plate(ticket.number))
  hands: List<Spot> = if kitchen.has_apprentice { [:hands] } else { [] }
  crates + tools + hands + plates + [Spot.sink, Spot.bin]
}

pub fn plan(kitchen: Kitchen, from: Spot, to: Spot) -> Move fails Refusal {
  check_present(kitchen, from)
  check_present(kitchen, to)
  if to == :hands { fail Refusal.hands_only_wash }
  match from {
    :crate(ingredient) => plan_from_crate(kitchen, ingredient, to)
    :tool(tool) => match kitchen.foods.get(tool) {
      some(food) => plan_for_food(kitchen, tool, food, to)
      none => plan_for_tool(kitchen, tool, to)
    }
    :hands if to != :sink => fail Refusal.hands_only_wash
    :hands => if kitchen.ledger.is_used(:hands) { :wash(:hands) } else { fail Refusal.hands_clean }
    :plate(number) if to is :bin | :sink => :replace_plate(number)
    else => fail Refusal.does_not_fit
  }
}

pub fn is_allowed(kitchen: Kitchen, from: Spot, to: Spot) -> Bool {
  _ = plan(kitchen, from, to) catch _ { return false }
  true
}

pub fn can_lift(kitchen: Kitchen, spot: Spot) -> Bool {
  check_present(kitchen, spot) catch _ { return false }
  spot is not :sink | :bin
}

fn check_present(kitchen: Kitchen, spot: Spot) {
  if spot is :tool(tool) and kitchen.is_washing(:tool(tool)) { fail Refusal.in_sink(tool) }
  if spot is :plate(number) and kitchen.ticket(number) is none { fail Refusal.ticket_gone }
  if spot == :hands and not kitchen.has_apprentice { fail Refusal.does_not_fit }
  if spot == :hands and kitchen.is_washing(:hands) { fail Refusal.hands_in_sink }
}

fn plan_from_crate(kitchen: Kitchen, ingredient: Ingredient, to: Spot) -> Move {
  match to {
    :tool(surface) if surface.is_surface() => {
      check_room(kitchen, surface, ingredient, :whole)
      :put(:crate(ingredient), surface)
    }
    :tool(_) | :plate(_) => fail Refusal.not_prepared
    else => fail Refusal.does_not_fit
  }
}

fn plan_for_food(kitchen: Kitchen, surface: Tool, food: Food, to: Spot) -> Move {
  match to {
    :bin => :discard(surface)
    :sink => fail Refusal.occupied(surface)
    :tool(utensil) if not utensil.is_surface() => plan_work(kitchen, utensil, surface)
    :tool(_) | :plate(_) if kitchen.is_cooking(surface) => fail Refusal.still_cooking
    :tool(other) => {
      check_room(kitchen, other, food.ingredient, food.prep)
      :put(:surface(surface), other)
    }
    :plate(number) => {
      part = food.part() else fail Refusal.not_prepared
      ticket = kitchen.ticket(number) else fail Refusal.ticket_gone
      if not ticket.needs(part) { fail Refusal.not_ordered(part) }
      :plate(surface, number, part)
    }
    else => fail Refusal.does_not_fit
  }
}

fn plan_for_tool(kitchen: Kitchen, tool: Tool, to: Spot) -> Move {
  match to {
    :sink => :wash(:tool(tool))
    :tool(surface) => plan_work(kitchen, tool, surface)
    else => fail Refusal.does_not_fit
  }
}

fn plan_work(kitchen: Kitchen, utensil: Tool, surface: Tool) -> Move {
  prep = prep_by(utensil.kind, surface.kind) else fail Refusal.does_not_fit
  food = kitchen.foods.get(surface) else fail Refusal.nothing_on(surface)
  if not food.can_be_worked_on(surface) { fail Refusal.already_prepared }
  check_menu(food.ingredient, prep)
  :work(utensil, surface, prep)
}

fn check_room(kitchen: Kitchen, surface: Tool, ingredient: Ingredient, prep: Prep) {
  if kitchen.foods.has(surface) { fail Refusal.occupied(surface) }
  if surface.kind != :pan { return }
  if prep != :whole { fail Refusal.already_prepared }
  check_menu(ingredient, :fried)
}

fn check_menu(ingredient: Ingredient, prep: Prep) {
  if part_from(ingredient, prep) is none { fail Refusal.not_on_menu(ingredient, prep) }
}
