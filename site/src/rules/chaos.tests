// A cook makes random moves for a whole night, beside a plain model that has no ledger. The proofs
// say what follows from the recorded touches, and this checks that the right ones are recorded.
import random { Rng }
import ./cases { Case, Chain }
import ./deeds { Deed }
import ./history { Lane, SymbolKind, lanes }
import ./inspector { Swab }
import ./kitchen { Kitchen }
import ./moves { Move, Spot, is_allowed }
import ./nights { Night }
import ./service { Service, Verdict, rail_size }
import ./things { Ingredient, Tool, Washable }
import ./traces { Trace, Traces }

type Place = tool(Tool) | hands | food_on(Tool) | plate(Int)

// `worked` counts the ticks for which the apprentice's turn hasn't stood still.
// `files` has the times at which each swabbed thing was blamed for the same traces, and `open` has
// the positions of those whose tool or hands haven't been washed since.
type Model {
  traces: Map<Place, Traces> = Map(),
  worked: Int = 0,
  warning: Deed? = none,
  deeds: List<Deed> = [],
  files: List<File> = [],
  open: List<(Place, Int)> = [],
}

type File { spot: Spot, blamed: List<Trace>, times: List<Int> }

fn place_of(item: Washable) -> Place {
  if item is :tool(tool) { :tool(tool) } else { :hands }
}

fn Model.at(self, place: Place) -> Traces { @traces.get(place) else Traces {} }

fn Model.mix(edit self, places: [Place]) {
  var all = Traces {}
  for place in places { all = all.union(@at(place)) }
  for place in places { @traces[place] = all }
}

fn Model.wash(edit self, place: Place) {
  @traces[place] = Traces {}
  @open.retain(((swabbed, _)) => swabbed != place)
}

fn Model.apply(edit self, move: Move) {
  match move {
    :put(source, surface) => {
      @traces[:food_on(surface)] = match source {
        :crate(ingredient) => ingredient.traces
        :surface(other) => @at(:food_on(other))
      }

      @mix([:food_on(surface), :tool(surface)])
    }
    :work(utensil, surface, _) => @mix([:tool(utensil), :food_on(surface), :tool(surface)])
    :plate(surface, number, _) => @mix([:food_on(surface), :plate(number)])
    :replace_plate(number) => @traces[:plate(number)] = Traces {}
    :wash(_) | :discard(_) => {}
  }
}

fn can_do(kitchen: Kitchen, in_sink: [Washable], deed: Deed) -> Bool {
  match deed {
    :raid(ingredient) => ingredient.traces != Traces {}
    :borrow(tool) => kitchen.foods.get(tool) is none and not in_sink.has(:tool(tool))
    :taste(surface) => kitchen.foods.get(surface) is not none and not in_sink.has(:tool(:spoon))
    :straighten(number) =>
      kitchen.rail.any(ticket => ticket.number == number and ticket.plated != [])
  }
}

// Sunday's tick after the kitchen `before`. Only his random choice is taken from the real game.
fn Model.watch_apprentice(edit self, before: Kitchen, chosen: Deed?) {
  now = before.now() + 1
  is_swab_near = now > 900 and (930 - now).floor_mod(120) < 30
  if is_swab_near or before.sink.any(washing => washing.item == :hands) { return }
  in_sink = before.sink.filter(washing => washing.done_at > now).map(washing => washing.item)
  @worked += 1
  if @worked % 80 == 50 {
    script: List<Deed> = [:raid(:nuts), :borrow(:knife), :taste(:oak_board), :straighten(1)]
    deed = script.get(@worked / 80) else chosen else panic("he always finds something to do")
    if can_do(before, in_sink, deed) { @warning = deed }
  }

  if @worked % 80 == 0 and @warning.take() is some(deed) and can_do(before, in_sink, deed) {
    @meddle(deed)
  }
}

fn Model.meddle(edit self, deed: Deed) {
  @deeds.push(deed)
  match deed {
    :raid(ingredient) => @traces[:hands] = @at(:hands).union(ingredient.traces)
    :borrow(tool) => @mix([:hands, :tool(tool)])
    :taste(surface) => {
      @mix([:hands, :tool(:spoon)])
      @mix([:tool(:spoon), :food_on(surface), :tool(surface)])
    }
    :straighten(number) => @mix([:hands, :plate(number)])
  }
}

// A failed swab of a tool or his hands goes in an open file, if that has the same thing and
// traces. The kitchen is from `before` the tick, since a guest may leave just after the swab.
fn Model.watch_inspector(edit self, before: Kitchen, swab: Swab) {
  (place, excused) = match swab.spot {
    :tool(tool) => (Place.tool(tool), before.foods.get(tool)?.ingredient.traces)
    :plate(number) => (Place.plate(number), before.ticket(number).map(it => it.order.dish.traces()))
    else => (Place.hands, some(Traces {}))
  }

  blamed = @at(place).list().filter(trace => not (excused else Traces {}).has(trace))
  expect swab.is_clean == blamed.is_empty()
  if swab.is_clean { return }
  for (swabbed, i) in @open {
    if swabbed == place and @files[i].blamed == blamed {
      @files[i].times.push(swab.time)
      return
    }
  }

  if place is not :plate(_) { @open.push((place, @files.size)) }
  @files.push(File { spot: swab.spot, blamed, times: [swab.time] })
}

fn swab_files(service: Service) -> List<File> {
  var files = List<File>()
  for filed in service.files {
    :swab(spot) = filed.case.cause else continue
    blamed = filed.case.chains(service.kitchen.ledger).map(chain => chain.trace)
    files.push(File { spot, blamed, times: [filed.case.time] + filed.found_again })
  }

  files
}

// The sink and the bin are mostly left out, so that traces spread and dishes get finished.
fn random_drag(edit rng: Rng, kitchen: Kitchen) -> (Spot, Spot)? {
  var spots = Ingredient.all.map(ingredient => Spot.crate(ingredient))
  spots += Tool.all.map(tool => Spot.tool(tool))
  spots += kitchen.rail.map(ticket => Spot.plate(ticket.number))
  if rng.below(8) == 0 { spots += [Spot.sink, Spot.bin] }
  if kitchen.has_apprentice and rng.below(4) == 0 { spots.push(:hands) }
  from = try rng.choice(spots)
  (from, try rng.choice(spots.filter(to => is_allowed(kitchen, from, to))))
}

fn check_plates(edit service: Service, model: Model) {
  for ticket in copy service.kitchen.rail {
    on_plate = model.at(:plate(ticket.number))
    expect service.kitchen.ledger.traces_on(ticket.plate()) == on_plate
    if service.serve(ticket.number) is some(verdict) {
      expect (verdict == :returned) == on_plate.overlaps(ticket.order.forbids)
    }
  }
}

fn check_case(case: Case, kitchen: Kitchen) {
  chains = case.chains(kitchen.ledger)
  expect not chains.is_empty()
  for chain in chains {
    expect chain.links.last()?.to == case.thing
    expect chain.links.all(link => link.time <= case.time)
  }
}

// A case that has just been found again has the chains that would be followed afresh.
fn check_reason(service: Service) {
  ledger = service.kitchen.ledger
  for filed in service.files {
    case = filed.case
    if filed.found_again.has(service.now()) {
      expect case.chains(ledger) == Case { ..case, count: ledger.entries.size }.chains(ledger)
    }
  }
}

fn times_of(lane: Lane, kind: SymbolKind) -> List<Int> {
  lane.symbols.filter(symbol => symbol.kind == kind).map(symbol => symbol.time)
}

// `moments` has what the model said that each place carried, at each tick.
fn check_chart(service: Service, moments: [Map<Place, Traces>]) {
  for lane in lanes(service) {
    passes = service.inspector.swabs.filter(
      swab => swab.is_clean and match lane.item {
        some(:tool(tool)) => swab.spot == :tool(tool)
        some(:hands) => swab.spot == :hands
        none => swab.spot is :plate(_)
      }
    )
    expect times_of(lane, :clean_swab) == passes.map(swab => swab.time)
    item = lane.item else continue
    for time, traces in moments {
      drawn = lane.stains.filter(stain => stain.start <= time < stain.end)
      expect drawn.map(stain => stain.trace) == (traces.get(place_of(item)) else Traces {}).list()
    }
  }
}

// Returns the model, as the night left it.
fn play_beside_model(night: Night, seed: Int) -> Model {
  var service = Service(night, seed), model = Model {}, rng = random.new(seed)
  var first_told = List<List<Chain>>(), moments = List<Map<Place, Traces>>()
  while not service.is_over() {
    if random_drag(edit rng, service.kitchen) is some((from, to)) {
      model.apply(service.drag(from, to))
    }

    moments.push(copy model.traces)
    before = copy service.kitchen
    service.tick()
    for wash in before.sink {
      if not service.kitchen.is_washing(wash.item) { model.wash(place_of(wash.item)) }
    }

    warning = if service.apprentice.activity is :warning(deed) { some(deed) } else { none }
    if night == :sunday { model.watch_apprentice(before, warning) }
    expect warning == model.warning and service.kitchen.ledger.traces_on(:hands) == model.at(:hands)
    expect Tool.all.all(
      tool => service.kitchen.ledger.traces_on(:tool(tool)) == model.at(:tool(tool))
    )
    expect service.kitchen.rail.size <= rail_size
    if service.inspector.swabs.last() is some(swab) and swab.time == service.now() {
      model.watch_inspector(before, swab)
      check_reason(service)
    }

    check_plates(edit service, model)
    for filed in service.files[first_told.size..] {
      first_told.push(filed.case.chains(service.kitchen.ledger))
    }
  }

  tally = service.tally()
  expect tally.guests() == service.kitchen.orders_taken
  expect service.files.sum(filed => 1 + filed.found_again.size)
    == tally.returned + tally.failed_swabs
  expect tally.enjoyed + tally.returned > 0 and tally.failed_swabs > 0
  expect swab_files(service) == model.files
  for filed in service.files { check_case(filed.case, service.kitchen) }
  check_chart(service, moments)

  // The report tells each case just as it was told when it opened.
  expect service.files.map(filed => filed.case.chains(service.kitchen.ledger)) == first_told
  model
}

test "a chaotic night agrees with the model" {
  expect play_beside_model(:friday, each(0..6)).deeds == []
}

test "so do chaotic Sundays, on which he does deeds of every kind" {
  set_time_limit(2m)  // It plays for long.
  models = List.filled_by(12, seed => play_beside_model(:sunday, seed))
  deeds = models.flat_map(model => model.deeds)
  expect deeds.count(deed => deed is :raid(_)) > 5 and deeds.count(deed => deed is :borrow(_)) > 5
  expect deeds.count(deed => deed is :taste(_)) > 5
  expect deeds.count(deed => deed is :straighten(_)) > 5

  // Those nights had repeats of both kinds.
  repeated = models.flat_map(model => model.files).filter(file => file.times.size > 1)
  expect repeated.any(file => file.spot is :tool(_)) and repeated.any(file => file.spot == :hands)
}
