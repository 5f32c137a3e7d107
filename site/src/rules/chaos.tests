// A cook makes random moves for a whole night, beside a plain model that has no ledger. The proofs
// say what follows from the recorded touches, and this checks that the right ones are recorded.
import random { Rng }
import ./cases { Case, Chain }
import ./history { Lane, MarkKind, lanes }
import ./kitchen { Kitchen }
import ./moves { Move, Spot, is_allowed }
import ./service { Service, Verdict, rail_size }
import ./things { Ingredient, Tool }
import ./traces { Trace, Traces }

type Place = tool(Tool) | food_on(Tool) | plate(Int)
type Model { traces: Map<Place, Traces> = Map() }

fn Model.at(self, place: Place) -> Traces { @traces.get(place) else Traces {} }

fn Model.mix(edit self, places: [Place]) {
  var all = Traces {}
  for place in places { all = all.union(@at(place)) }
  for place in places { @traces[place] = all }
}

fn Model.apply(edit self, move: Move) {
  match move {
    :put(source, surface) => {
      @traces[:food_on(surface)] = match source {
        :crate(ingredient) => ingredient.traces
        :surface(other) => @at(:food_on(other))
      }

      @mix([:food_on(surface), :tool(surface)])
    }
    :work(utensil, surface, _) => @mix([:tool(utensil), :food_on(surface), :tool(surface)])
    :plate(surface, number, _) => @mix([:food_on(surface), :plate(number)])
    :replace_plate(number) => @traces[:plate(number)] = Traces {}
    :wash(_) | :discard(_) => {}
  }
}

// The sink and the bin are mostly left out, so that traces spread and dishes get finished.
fn random_drag(edit rng: Rng, kitchen: Kitchen) -> (Spot, Spot)? {
  var spots = Ingredient.all.map(ingredient => Spot.crate(ingredient))
  spots += Tool.all.map(tool => Spot.tool(tool))
  spots += kitchen.rail.map(ticket => Spot.plate(ticket.number))
  if rng.below(8) == 0 { spots += [Spot.sink, Spot.bin] }
  from = try rng.choice(spots)
  (from, try rng.choice(spots.filter(to => is_allowed(kitchen, from, to))))
}

fn check_plates(edit service: Service, model: Model) {
  for ticket in copy service.kitchen.rail {
    on_plate = model.at(:plate(ticket.number))
    expect service.kitchen.ledger.traces_on(ticket.plate()) == on_plate
    if service.serve(ticket.number) is some(verdict) {
      expect (verdict == :returned) == on_plate.overlaps(ticket.order.forbids)
    }
  }
}

fn check_case(case: Case, kitchen: Kitchen) {
  chains = case.chains(kitchen.ledger)
  expect not chains.is_empty()
  for chain in chains {
    expect chain.links.last()?.to == case.thing
    expect chain.links.all(link => link.time <= case.time)
  }
}

fn times_of(lane: Lane, kind: MarkKind) -> List<Int> {
  lane.marks.filter(mark => mark.kind == kind).map(mark => mark.time)
}

// `on_tools` has what the model said that each tool carried, at each tick.
fn check_chart(service: Service, on_tools: [List<Traces>]) {
  for lane in lanes(service) {
    passes = service.inspector.swabs.filter(
      swab => swab.is_clean and match lane.item {
        some(:tool(tool)) => swab.spot == :tool(tool)
        some(:hands) => swab.spot == :hands
        none => swab.spot is :plate(_)
      }
    )
    expect times_of(lane, :clean_swab) == passes.map(swab => swab.time)
    some(:tool(tool)) = lane.item else continue
    for time, traces in on_tools {
      drawn = lane.stains.filter(stain => stain.start <= time < stain.end)
      expect drawn.map(stain => stain.trace) == traces[Int(tool)].list()
    }
  }
}

test "a chaotic night agrees with the model" {
  seed = each(0..6)
  var service = Service(:friday, seed), model = Model {}, rng = random.new(seed)
  var first_told = List<List<Chain>>(), on_tools = List<List<Traces>>()
  while not service.is_over() {
    if random_drag(edit rng, service.kitchen) is some((from, to)) {
      model.apply(service.drag(from, to))
    }

    on_tools.push(Tool.all.map(tool => model.at(:tool(tool))))
    washing = copy service.kitchen.sink
    service.tick()
    for wash in washing {
      if wash.item is :tool(tool) and not service.kitchen.is_washing(wash.item) {
        model.traces[:tool(tool)] = Traces {}
      }
    }

    expect Tool.all.all(
      tool => service.kitchen.ledger.traces_on(:tool(tool)) == model.at(:tool(tool))
    )
    expect service.kitchen.rail.size <= rail_size
    check_plates(edit service, model)
    for case in service.cases[first_told.size..] {
      first_told.push(case.chains(service.kitchen.ledger))
    }
  }

  tally = service.tally()
  expect tally.guests() == service.kitchen.orders_taken
  expect service.cases.size == tally.returned + tally.failed_swabs
  expect tally.enjoyed + tally.returned > 0 and tally.failed_swabs > 0
  for case in service.cases { check_case(case, service.kitchen) }
  check_chart(service, on_tools)

  // The report tells each case just as it was told when it opened.
  expect service.cases.map(case => case.chains(service.kitchen.ledger)) == first_told
}
