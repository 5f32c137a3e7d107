// How the inspector words a case.
import ./rules/cases { Case, Chain }
import ./rules/clock { clock_text }
import ./rules/things { Ingredient, Thing, Tool }
import ./rules/trail { Link }
import ./words

// What a case can have several of.
type Kind = food(Ingredient) | plate

fn Kind.with_id(self, id: Int) -> Thing {
  match self {
    :food(ingredient) => :food(ingredient, id)
    :plate => :plate(id)
  }
}

// A thing's name in the case that has these chains. Things of one kind are numbered by their ids,
// which is the order in which they left the crate or were set out.
pub fn thing_name(chains: [Chain], thing: Thing) -> Text {
  match thing {
    :tool(tool) => tool.label
    :hands => "apprentice's hands"
    :food(ingredient, id) =>
      numbered(:food(ingredient), place_among(ids_shown(chains, :food(ingredient)), id))
    :plate(id) => numbered(:plate, place_among(ids_shown(chains, :plate), id))
  }
}

fn numbered(kind: Kind, place: Int?) -> Text {
  label = if kind is :food(ingredient) { ingredient.label } else { "plate" }
  if place is some(number) { "{words.ordinal(number)} {label}" } else { label }
}

// A lone one has no place.
fn place_among(ids: [Int], id: Int) -> Int? {
  if ids.size > 1 { 1 + ids.count(other => other < id) } else { none }
}

fn ids_shown(chains: [Chain], kind: Kind) -> List<Int> {
  claim every id: Int { result.has(id) == shows(chains, kind.with_id(id)) }

  links = chains.flat_map(chain => chain.links)
  things = links.map(link => link.from) + links.map(link => link.to)
  var ids = List<Int>()
  for i, thing in things {
    invariant every id: Int { ids.has(id) == things[..i].has(kind.with_id(id)) }

    if thing is :food(_, id) | :plate(id) and thing == kind.with_id(id) and not ids.has(id) {
      ids.push(id)
    }
  }

  ids
}

spec fn shows(chains: [Chain], thing: Thing) -> Bool {
  any chain in chains {
    any link in chain.links { link.from == thing or link.to == thing }
  }
}

// Within a case, two foods or plates have the same name only if they're the same one.
pub proof fn foods_and_plates_are_told_apart(chains: [Chain], first: Thing, second: Thing) {
  require first is :food(_, _) | :plate(_) and shows(chains, first)
  require second is :food(_, _) | :plate(_) and shows(chains, second)
  claim if thing_name(chains, first) == thing_name(chains, second) { first == second }

  if first is :food(_, id) | :plate(id) and second is :food(_, other_id) | :plate(other_id) {
    (kind, other) = (kind_of(first), kind_of(second))
    (ids, other_ids) = (ids_shown(chains, kind), ids_shown(chains, other))
    prove ids.has(id) and other_ids.has(other_id)
    names_differ(kind, place_among(ids, id), other, place_among(other_ids, other_id))
  }
}

spec fn kind_of(thing: Thing) -> Kind {
  if thing is :food(ingredient, _) { :food(ingredient) } else { :plate }
}

proof fn names_differ(kind: Kind, place: Int?, other: Kind, other_place: Int?) {
  claim if numbered(kind, place) == numbered(other, other_place) {
    kind == other and place == other_place
  }
}

// A case is named for the last tool that its first trace passed through, or else for its plate.
// This is that chain's last link onto the thing named. A swab of the apprentice's hands has none.
fn link_in_question(chains: [Chain]) -> Link? {
  chain = try chains.first()
  final = try chain.links.last()
  if final.to == :hands { return none }
  chain.links.last_where(link => link.to is :tool(_)) else final
}

pub fn question(chains: [Chain]) -> Text {
  link = link_in_question(chains) else return "Where have those hands been?"
  "Who touched the {if link.to is :tool(tool) { tool.label } else { "plate" }}?"
}

pub fn answer(chains: [Chain]) -> Str? {
  link = try link_in_question(chains)
  if link.actor == :cook { "You did." } else { "The apprentice did." }
}

pub fn finding(case: Case, chains: [Chain]) -> Text {
  found = words.traces_text(chains.map(chain => chain.trace))
  time = clock_text(case.time)
  match case.cause {
    :returned(ticket) =>
      "Order {ticket.number} ({ticket.order.dish.label}) came back at {time} with {found} on it."
    :swab(spot) => "A swab at {time} found {found} on the {words.spot_name(spot)}."
  }
}

pub fn found_again(times: [Int]) -> Text? {
  if times.is_empty() { none } else { "Found again at {words.listed(times.map(clock_text))}." }
}

expect found_again([]) is none and found_again([750]) == "Found again at 1:15."
expect found_again([750, 870, 990]) == "Found again at 1:15, 1:27 and 1:39."

// Describes the touch itself, which reads the same whichever way the trace crossed it.
pub fn touch_text(chains: [Chain], link: Link) -> Text {
  is_his = link.actor == :apprentice
  match (link.from, link.to) {
    (:hands, thing) | (thing, :hands) => handling_text(thing, thing_name(chains, thing))
    (:tool(first), :tool(second)) => {
      (utensil, surface) = if first.is_surface() { (second, first) } else { (first, second) }
      if is_his {
        return "The apprentice scraped the {surface.label} with the spoon."
      }

      "The {utensil.label} scraped the {surface.label}."
    }
    (:tool(tool), food) | (food, :tool(tool)) => {
      name = thing_name(chains, food)
      if is_his { "The apprentice tasted the {name} with the spoon." } else { use_text(tool, name) }
    }
    else => {
      (food, plate) = if link.from is :plate(_) {
        (link.to, link.from)
      } else {
        (link.from, link.to)
      }

      "The {thing_name(chains, food)} went onto the {thing_name(chains, plate)}."
    }
  }
}

fn handling_text(thing: Thing, name: Str) -> Text {
  match thing {
    :food(_, _) => "The apprentice took the {name} from the crate."
    :plate(_) => "The apprentice straightened the {name}."
    // He may have been borrowing it, or about to taste with it.
    :tool(:spoon) => "The apprentice picked up the spoon."
    else => "The apprentice borrowed the {name}."
  }
}

fn use_text(tool: Tool, food: Str) -> Text {
  match tool.kind {
    :board => "The {food} landed on the {tool.label}."
    :pan => "The {food} went into the {tool.label}."
    :knife => "The {tool.label} cut the {food}."
    :spoon => "The spoon dug into the {food}."
  }
}

test "a touch is described the same way in both directions" {
  board = Thing.tool(:oak_board)
  fish = Thing.food(:fish, 1)
  (first, second, expected) = each(
    (board, Thing.tool(:cleaver), "The cleaver scraped the oak board."),
    (board, fish, "The fish landed on the oak board."),
    (fish, Thing.tool(:knife), "The knife cut the fish."),
    (fish, Thing.tool(:cleaver), "The cleaver cut the fish."),
    (fish, Thing.tool(:green_board), "The fish landed on the green board."),
    (fish, Thing.tool(:copper_pan), "The fish went into the copper pan."),
    (Thing.tool(:spoon), Thing.tool(:iron_pan), "The spoon scraped the iron pan."),
    (fish, Thing.plate(2), "The fish went onto the plate."),
  )
  expect touch_text([], Link { entry: 0, time: 0, actor: :cook, from: first, to: second })
    == expected
  expect touch_text([], Link { entry: 0, time: 0, actor: :cook, from: second, to: first })
    == expected
}

test "each of the apprentice's touches names him, in both directions" {
  (hands, spoon, fish) = (Thing.hands, Thing.tool(:spoon), Thing.food(:fish, 1))
  (first, second, expected) = each(
    (hands, fish, "The apprentice took the fish from the crate."),
    (hands, Thing.tool(:iron_pan), "The apprentice borrowed the iron pan."),
    (hands, spoon, "The apprentice picked up the spoon."),
    (spoon, fish, "The apprentice tasted the fish with the spoon."),
    (spoon, Thing.tool(:oak_board), "The apprentice scraped the oak board with the spoon."),
    (hands, Thing.plate(2), "The apprentice straightened the plate."),
  )
  for (from, to) in [(first, second), (second, first)] {
    expect touch_text([], Link { entry: 0, time: 0, actor: :apprentice, from, to }) == expected
  }
}

test "plates are numbered as they were set out, whichever the trace reached first" {
  things: List<Thing> = [:food(:egg, 5), :plate(9), :hands, :plate(2)]
  links = List.filled_by(3, i => Link {
    entry: i,
    time: 0,
    actor: :cook,
    from: things[i],
    to: things[i + 1],
  })

  chains = [Chain { trace: :egg, links }]
  expect things.map(thing => thing_name(chains, thing))
    == ["egg", "second plate", "apprentice's hands", "first plate"]
}
