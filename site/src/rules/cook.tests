// A cook for the tests, who knows the recipes and uses the first tool of each kind.
import ./clock { second }
import ./menu { Part }
import ./moves { Spot }
import ./service { Service, Verdict }
import ./things { Tool }

pub fn pass_seconds(edit service: Service, seconds: Int) {
  for _ in 0..seconds * second { service.tick() }
}

pub fn make(edit service: Service, part: Part, number: Int) {
  is_hot = part.prep is :fried | :stirred
  surface = Spot.tool(if is_hot { Tool.iron_pan } else { Tool.oak_board })
  _ = service.drag(:crate(part.ingredient), surface)
  if part.prep == :chopped { _ = service.drag(:tool(:knife), surface) }
  if part.prep is :mashed | :stirred { _ = service.drag(:tool(:spoon), surface) }
  if is_hot { pass_seconds(edit service, 3) }
  _ = service.drag(surface, :plate(number))
}

pub fn fill_oldest(edit service: Service) -> Verdict? {
  ticket = copy service.kitchen.rail[0]
  for part in ticket.order.dish.parts() { make(edit service, part, ticket.number) }
  service.serve(ticket.number)
}

pub fn wash(edit service: Service, tools: [Tool]) {
  for tool in tools { _ = service.drag(:tool(tool), :sink) }
  pass_seconds(edit service, 5 * tools.size)
}
