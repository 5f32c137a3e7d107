// A careless cook plays a whole night on the page, beside a twin of the same service. The proofs
// are about the twin, and this checks that the page does and shows the same.
import random { Rng }
import test_tabs { BrowserTab, css, wait }
import ./player { LoadedDice, carry_on, start_night, tap, text_of, times_on_file }
import ./rules/cases { Case, Chain }
import ./rules/clock { clock_text, second }
import ./rules/cook { recipe_for }
import ./rules/menu { Part }
import ./rules/moves { Spot }
import ./rules/service { Service }
import ./rules/things { Thing }
import ./rules/traces { Trace }
import ./state/dice { Dice }

const seed = 10

type Cook { tab: BrowserTab, twin: Service, rng: Rng, cases_read: Int = 0 }

fn id_of(spot: Spot) -> Text {
  match spot {
    :crate(ingredient) => "crate-{ingredient.name}"
    :tool(tool) => "tool-{tool.name}"
    :hands => "hands"
    :plate(number) => "plate-{number}"
    :sink => "sink"
    :bin => "bin"
  }
}

fn caption_of(thing: Thing, chains: [Chain]) -> Text {
  match thing {
    :tool(tool) => tool.label
    :hands => "apprentice's hands"
    :food(ingredient, id) => {
      var ids = Set<Int>()
      for link in chains.flat_map(chain => chain.links) {
        if link.from is :food(kind, other) and kind == ingredient { ids.add(other) }
      }

      place = ["first", "second", "third", "fourth"][ids.count(other => other < id)]
      if ids.size == 1 { ingredient.label } else { "{place} {ingredient.label}" }
    }
    :plate(_) => "plate"
  }
}

fn Cook.check_case(self, case: Case) {
  chains = case.chains(@twin.kitchen.ledger)
  expect @tab.count(css(".chain")) == chains.size
  expect text_of(@tab, ".finding").contains(" at {clock_text(case.time)} ")
  expect text_of(@tab, ".stamp") == if case.cause is :swab(_) { "Failed swab" } else { "Returned" }
  for chain in chains {
    drawn = ".chain.trace-{chain.trace.name}"
    things = chain.links.map(link => link.from) + [case.thing]
    expect text_of(@tab, "{drawn} .trace") == chain.trace.label
    expect @tab.texts(css("{drawn} figcaption")) == things.map(thing => caption_of(thing, chains))
    expect @tab.texts(css("{drawn} time")) == chain.links.map(link => clock_text(link.time))
  }
}

fn Cook.check_kitchen(edit self) {
  if @twin.files.get(@cases_read) is some(file) {
    @check_case(file.case)
    carry_on(@tab)
    @cases_read += 1
  }

  tally = @twin.tally()
  expect @tab.count(css("dialog")) == 0
  expect text_of(@tab, "#tally dd")
    == "{tally.enjoyed} | {tally.returned} | {tally.walked_out} | {tally.failed_swabs}"
  expect @tab.count(css(".ticket")) == @twin.kitchen.rail.size
  for ticket in @twin.kitchen.rail {
    forbidden = Trace.all.filter(trace => ticket.order.forbids.has(trace))
    expect text_of(@tab, "#order-{ticket.number} h2") == ticket.order.dish.label
    expect @tab.texts(css("#order-{ticket.number} .forbids b"))
      == forbidden.map(trace => "No {trace.label}")
  }

  // She stands over what she's eyeing.
  match @twin.gaze() {
    :eyeing(spot) => expect @tab.count(css("#{id_of(spot)} .suspicion")) == 1
      and @tab.count(css(".suspicion")) == 1
    :idle | :searching => expect @tab.count(css(".suspicion")) == 0
  }
}

fn Cook.pass_seconds(edit self, seconds: Int) {
  end = @twin.now() + seconds * second
  while @twin.now() < end and not @twin.is_over() {
    wait(1s)
    for _ in 0..second {
      if @twin.files.size == @cases_read { @twin.tick() }
    }

    @check_kitchen()
  }
}

fn Cook.drag(edit self, from: Spot, to: Spot) {
  tap(@tab, "{id_of(from)} {id_of(to)}")
  _ = @twin.drag(from, to)
}

fn Cook.make(edit self, part: Part, number: Int) {
  recipe = recipe_for(part.prep)
  surface = Spot.tool(@rng.choice(recipe.surfaces) else panic("each recipe has a surface"))
  @drag(:crate(part.ingredient), surface)
  @pass_seconds(1)
  if @rng.choice(recipe.utensils) is some(utensil) { @drag(:tool(utensil), surface) }
  @pass_seconds(2)
  @drag(surface, :plate(number))
  if @rng.below(2) == 0 { @drag(surface, :sink) }
  @pass_seconds(5)
}

test "the page shows every ticket and chain of a careless night as it is"
    with test_tabs, Dice = LoadedDice { always: seed } {
  set_time_limit(10m)  // It plays a whole night.
  tab = start_night("Saturday")

  // This cook's seed was chosen for a night that has every kind of case.
  var cook = Cook { tab, twin: Service(:saturday, seed), rng: random.new(5) }
  while not cook.twin.is_over() {
    // The newest guest has time to wait, and the others are left to walk out.
    if copy cook.twin.kitchen.rail.last() is some(ticket)
        and ticket.leaves_at > cook.twin.now() + 20 * second {
      for part in ticket.order.dish.parts() { cook.make(part, ticket.number) }
      tab.click("Serve order {ticket.number}")
      _ = cook.twin.serve(ticket.number)
      cook.check_kitchen()
    }

    cook.pass_seconds(1)
  }

  // The night had cases of every kind, and the report shows each of them again.
  cases = cook.twin.files.map(file => file.case)
  expect cases.any(case => case.cause is :returned(_))
  expect cases.any(case => case.cause is :swab(:tool(_)))
  expect cases.any(case => case.cause is :swab(:plate(_)))
  expect cases.any(case => case.chains(cook.twin.kitchen.ledger).size == 3)
  expect cook.twin.files.any(file => not file.found_again.is_empty())
  wait(2s)
  var told = List<Int>()
  for i, case in cases {
    tab.click("Case {i + 1}, {clock_text(case.time)}")
    cook.check_case(case)
    if case.cause is :swab(_) { told += times_on_file(tab) }
  }

  // Between them, the case files give each failed swab's time once, and each costs five points.
  failed = cook.twin.inspector.swabs.filter(swab => not swab.is_clean)
  expect told.sorted() == failed.map(swab => swab.time / second)
  expect tab.texts(css("#score dd"))[2] == "−{5 * told.size}"
}
