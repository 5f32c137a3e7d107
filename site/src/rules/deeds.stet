// What the apprentice can get up to, and when each of those is possible.
import random { Rng }
import ./kitchen { Kitchen }
import ./moves { Spot }
import ./things { Ingredient, Thing, Tool }

pub type Deed = raid(Ingredient) | borrow(Tool) | taste(surface: Tool) | straighten(number: Int)

pub fn Deed.target(self) -> Spot {
  match self {
    :raid(ingredient) => :crate(ingredient)
    :borrow(tool) | :taste(tool) => :tool(tool)
    :straighten(number) => :plate(number)
  }
}

// Whether a cook who is warned of this deed has been told that the thing will be touched.
pub spec fn Deed.names(self, kitchen: Kitchen, thing: Thing) -> Bool {
  match thing {
    :hands => true
    :tool(tool) => @target() == :tool(tool) or (tool == :spoon and self is :taste(_))
    :food(ingredient, _) => @target() == :crate(ingredient)
      or (@target() is :tool(surface) and kitchen.foods.get(surface)?.thing() == thing)
    :plate(id) => @target() is :plate(number) and kitchen.ticket(number)?.plate_id == id
  }
}

pub fn Deed.is_possible(self, kitchen: Kitchen) -> Bool {
  match self {
    :raid(ingredient) => ingredient is :nuts | :fish | :egg
    :borrow(tool) => not kitchen.foods.has(tool) and not kitchen.is_washing(:tool(tool))
    :taste(surface) => kitchen.foods.has(surface) and not kitchen.is_washing(:tool(:spoon))
    :straighten(number) => kitchen.ticket(number) is some(ticket) and not ticket.plated.is_empty()
  }
}

// Each possible kind is as likely as the others, however many targets it has.
pub fn random_deed(edit rng: Rng, kitchen: Kitchen) -> Deed {
  kinds = [
    Ingredient.all.map(ingredient => Deed.raid(ingredient)),
    Tool.all.map(tool => Deed.borrow(tool)),
    Tool.all.map(surface => Deed.taste(surface)),
    kitchen.rail.map(ticket => Deed.straighten(ticket.number)),
  ]
  possible = kinds.map(deeds => deeds.filter(deed => deed.is_possible(kitchen)))
  kind = rng.choice(possible.filter(deeds => not deeds.is_empty())) else panic("he can always raid")
  rng.choice(kind) else panic("a possible kind has a target")
}
