// How the inspector words a case.
import ./rules/cases { Case, Chain }
import ./rules/clock { clock_text }
import ./rules/things { Thing, Tool }
import ./rules/trail { Link }
import ./words

pub fn thing_name(thing: Thing) -> Text {
  match thing {
    :tool(tool) => tool.label
    :food(ingredient, _) => ingredient.label
    :plate(_) => "plate"
  }
}

spec fn shows(chains: [Chain], thing: Thing) -> Bool {
  any chain in chains {
    any link in chain.links { link.from == thing or link.to == thing }
  }
}

// Within a case, two foods have the same name only if they're the same food.
pub proof fn foods_are_told_apart(chains: [Chain], first: Thing, second: Thing) {
  require first is :food(_, _) and shows(chains, first)
  require second is :food(_, _) and shows(chains, second)
  claim if thing_name(first) == thing_name(second) { first == second }
}

// A case is named for the last tool that its first trace passed through.
pub fn question(chains: [Chain]) -> Text {
  link = chains.first()?.links.last_where(link => link.to is :tool(_))
  "Who touched the {link.map(found => thing_name(found.to)) else "plate"}?"
}

pub fn finding(case: Case, chains: [Chain]) -> Text {
  found = words.traces_text(chains.map(chain => chain.trace))
  time = clock_text(case.time)
  match case.cause {
    :returned(ticket) =>
      "Order {ticket.number} ({ticket.order.dish.label}) came back at {time} with {found} on it."
    :swab(spot) => "A swab at {time} found {found} on the {words.spot_name(spot)}."
  }
}

// Describes the touch itself, which reads the same whichever way the trace crossed it.
pub fn touch_text(link: Link) -> Text {
  match (link.from, link.to) {
    (:tool(first), :tool(second)) => {
      (utensil, surface) = if first.is_surface() { (second, first) } else { (first, second) }
      "The {utensil.label} scraped the {surface.label}."
    }
    (:tool(tool), food) | (food, :tool(tool)) => use_text(tool, thing_name(food))
    (:plate(_), food) | (food, _) => "The {thing_name(food)} went onto the plate."
  }
}

fn use_text(tool: Tool, food: Str) -> Text {
  match tool.kind {
    :board => "The {food} landed on the {tool.label}."
    :pan => "The {food} went into the {tool.label}."
    :knife => "The {tool.label} cut the {food}."
    :spoon => "The spoon dug into the {food}."
  }
}

test "a touch is described the same way in both directions" {
  board = Thing.tool(:oak_board)
  fish = Thing.food(:fish, 1)
  (first, second, expected) = each(
    (board, Thing.tool(:cleaver), "The cleaver scraped the oak board."),
    (board, fish, "The fish landed on the oak board."),
    (fish, Thing.tool(:knife), "The knife cut the fish."),
    (fish, Thing.tool(:cleaver), "The cleaver cut the fish."),
    (fish, Thing.tool(:green_board), "The fish landed on the green board."),
    (fish, Thing.tool(:copper_pan), "The fish went into the copper pan."),
    (Thing.tool(:spoon), Thing.tool(:iron_pan), "The spoon scraped the iron pan."),
    (fish, Thing.plate(2), "The fish went onto the plate."),
  )
  expect touch_text(Link { entry: 0, time: 0, from: first, to: second }) == expected
  expect touch_text(Link { entry: 0, time: 0, from: second, to: first }) == expected
}
