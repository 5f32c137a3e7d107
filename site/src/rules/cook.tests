// The recipes, which every cook in the tests follows, and a cook who uses the first tool that fits.
import ./clock { second }
import ./menu { Part, Prep }
import ./service { Service, Verdict }
import ./things { Tool }

// The ingredient goes on any of the surfaces, and any of the utensils is then brought to it.
pub data Recipe { surfaces: List<Tool>, utensils: List<Tool> = [] }

pub table recipe_for(prep: Prep) -> Recipe {
  :whole   => Recipe { surfaces: [:oak_board, :green_board] }
  :chopped => Recipe { surfaces: [:oak_board, :green_board], utensils: [:knife, :cleaver] }
  :mashed  => Recipe { surfaces: [:oak_board, :green_board], utensils: [:spoon] }
  :fried   => Recipe { surfaces: [:iron_pan, :copper_pan] }
  :stirred => Recipe { surfaces: [:iron_pan, :copper_pan], utensils: [:spoon] }
}

pub fn pass_seconds(edit service: Service, seconds: Int) {
  for _ in 0..seconds * second { service.tick() }
}

pub fn make(edit service: Service, part: Part, number: Int) {
  recipe = recipe_for(part.prep)
  surface = recipe.surfaces[0]
  _ = service.drag(:crate(part.ingredient), :tool(surface))
  if recipe.utensils.first() is some(utensil) { _ = service.drag(:tool(utensil), :tool(surface)) }
  if surface.kind == :pan { pass_seconds(edit service, 3) }
  _ = service.drag(:tool(surface), :plate(number))
}

pub fn fill_oldest(edit service: Service) -> Verdict? {
  ticket = copy service.kitchen.rail[0]
  for part in ticket.order.dish.parts() { make(edit service, part, ticket.number) }
  service.serve(ticket.number)
}

pub fn wash(edit service: Service, tools: [Tool]) {
  for tool in tools { _ = service.drag(:tool(tool), :sink) }
  pass_seconds(edit service, 5 * tools.size)
}
