// Where everything is, and the touches that each move and each of the apprentice's deeds records.
import ./clock { second }
import ./deeds { Deed }
import ./effects { does_deed, makes_move, passes_tick }
import ./ledger { Ledger, carried, knows_none_after }
import ./menu { Order, Part, Prep, part_from }
import ./moves { Move, Source, Spot, home_of, plan }
import ./things { Ingredient, Thing, Tool, Washable }
import ./tickets { Ticket }
import ./traces { Trace, Traces }

pub const wash_time = 5 * second
const fry_time = 3 * second

pub data Food { id: Int, ingredient: Ingredient, prep: Prep = :whole, ready_at: Int = 0 }

pub fn Food.thing(self) -> Thing { :food(@ingredient, @id) }
pub fn Food.part(self) -> Part? { part_from(@ingredient, @prep) }
pub fn Food.label(self) -> Text { @part()?.label else @ingredient.label }

// Food takes a utensil just once: while it's whole on a board, or unstirred in a pan.
pub fn Food.can_be_worked_on(self, surface: Tool) -> Bool {
  if surface.kind == :pan { @prep == :fried } else { @prep == :whole }
}

pub data Washing { key item: Washable, done_at: Int }

pub type Kitchen {
  pub readonly has_apprentice: Bool,
  pub readonly ledger: Ledger = Ledger(),
  // The food that's on each board and in each pan.
  pub readonly foods: Map<Tool, Food> = Map(),
  // Things are washed one at a time, in the order that they were dropped.
  pub readonly sink: List<Washing> = [],
  pub readonly rail: List<Ticket> = [],
  pub readonly orders_taken: Int = 0,
  last_id: Int = 0,
}
  // No two things in the kitchen share an id, and no two tickets share a number or a hook.
  claim every surface, food in @foods {
    every elsewhere, other in @foods { surface == elsewhere or food.id != other.id }
  }
  claim every _, food in @foods {
    every ticket in @rail { food.id != ticket.plate_id }
  }
  claim every later in 0..@rail.size {
    every earlier in 0..later {
      @rail[earlier].plate_id != @rail[later].plate_id
        and @rail[earlier].number < @rail[later].number
    }
  }
  claim every ticket in @rail {
    every other in @rail { ticket.number == other.number or ticket.hook != other.hook }
  }
  // The ids and numbers that are still to come are unknown, both in the kitchen and in the ledger.
  claim every _, food in @foods { food.id <= @last_id }
  claim every ticket in @rail {
    ticket.plate_id <= @last_id and ticket.number <= @orders_taken
  }
  claim knows_none_after(@ledger.entries, @last_id)
  // A plate is clean until food is put on it, even if it replaces one that was binned.
  claim every ticket in @rail {
    if ticket.plated.is_empty() {
      carried(@ledger.entries, :plate(ticket.plate_id)) == Traces {}
    }
  }
  // What's in the sink holds no food, and is due five seconds after the one that's ahead of it.
  claim every washing in @sink {
    if washing.item is :tool(tool) { not @foods.has(tool) }
  }
  claim if @sink.first() is some(front) { 0 < front.done_at - @ledger.now <= 5 * second }
  claim every i in 1..@sink.size { @sink[i].done_at == @sink[i - 1].done_at + 5 * second }
  claim every pub method { @has_apprentice == old @has_apprentice }
  // Only a move, a deed or the passing of time writes in the ledger, and none rewrites it.
  claim every pub method { @ledger.continues(old @ledger) }
  claim every pub method except [tick] { @ledger.now == old @ledger.now }
  claim every pub method except [drag, meddle, tick] {
    @ledger == old @ledger and @sink == old @sink and identical(@foods, old @foods)
  }
  // What has left never comes back, and what arrives has no traces but its own.
  claim every pub method {
    @last_id >= old @last_id and every thing: Thing {
      if @has(thing) and not (old self).has(thing) {
        thing.is_newer_than(old @last_id)
          and carried(old @ledger.entries, thing) == thing.own_traces()
      }
    }
  }

spec fn Kitchen.has(self, thing: Thing) -> Bool {
  match thing {
    :tool(_) | :hands => true
    :food(_, _) => any _, food in @foods { thing == :food(food.ingredient, food.id) }
    :plate(id) => any ticket in @rail { ticket.plate_id == id }
  }
}

spec fn Kitchen.has_at(self, spot: Spot, thing: Thing) -> Bool {
  match spot {
    :tool(tool) =>
      thing == :tool(tool) or (@foods.get(tool) is some(food) and thing == food.thing())
    :plate(number) => any ticket in @rail { ticket.number == number and thing == ticket.plate() }
    else => false
  }
}

pub fn Kitchen.new(has_apprentice: Bool = false) -> Kitchen { Kitchen { has_apprentice } }
pub fn Kitchen.now(self) -> Int { @ledger.now }

pub fn Kitchen.is_washing(self, item: Washable) -> Bool {
  @sink.any(washing => washing.item == item)
}

pub fn Kitchen.is_apprentice_about(self) -> Bool { @has_apprentice and not @is_washing(:hands) }

pub fn Kitchen.is_cooking(self, tool: Tool) -> Bool {
  @foods.get(tool) is some(food) and food.ready_at > @now()
}

pub fn Kitchen.ticket(self, number: Int) -> Ticket? {
  claim if result is some(found) { found.number == number and @rail.has(found) }
  claim if result is none {
    every other in @rail { other.number != number }
  }

  claim every other in @rail {
    if other.number == number { result == other }
  }

  @rail.first_where(ticket => ticket.number == number)
}

pub fn Kitchen.ticket_on(self, hook: Int) -> Ticket? {
  claim if result is some(found) { found.hook == hook and @rail.has(found) }
  claim every other in @rail {
    if other.hook == hook { result == other }
  }

  @rail.first_where(ticket => ticket.hook == hook)
}

pub fn Kitchen.add_ticket(edit self, order: Order, patience: Int) {
  claim @orders_taken == old @orders_taken + 1
  claim @rail.last() is some(added)
    and @rail == old @rail + [added]
    and added.number == @orders_taken
    and added.order == order
    and added.plated.is_empty()
    and added.leaves_at == @ledger.now + patience
    and 0 <= added.hook < @rail.size

  @orders_taken += 1
  plate_id = @next_id()
  now = @now()
  var hook = 0
  while @ticket_on(hook) is not none {
    invariant hook >= 0 and @rail.count(ticket => ticket.hook < hook) >= hook

    hook += 1
  }

  @rail.push(Ticket {
    number: @orders_taken,
    hook,
    order,
    arrived_at: now,
    leaves_at: now + patience,
    plate_id,
  })
}

pub fn Kitchen.remove_ticket(edit self, number: Int) {
  claim @rail == (old @rail).filter(ticket => ticket.number != number)
  claim every ticket: Ticket {
    @rail.has(ticket) == ((old @rail).has(ticket) and ticket.number != number)
  }

  claim @rail.size == old @rail.size - (if (old self).ticket(number) is none { 0 } else { 1 })

  @rail.retain(ticket => ticket.number != number)
}

pub fn Kitchen.tick(edit self) {
  // As time passes, only the thing at the front of the sink can change what it carries.
  claim every thing: Thing {
    is_being_washed = (old @sink).first() is some(front) and thing == front.item.thing()
    is_being_washed or carried(@ledger.entries, thing) == carried(old @ledger.entries, thing)
  }

  // It's washed at the very tick that it's due, and nothing else is recorded or moved.
  claim passes_tick(old self, self) and @rail == old @rail

  @ledger.tick()
  if @sink.first() is some(washing) and washing.done_at <= @ledger.now {
    @ledger.wash(@sink.remove(0).item)
  }
}

// Drags what's at one spot to another, or fails with the reason that it can't go there.
pub fn Kitchen.drag(edit self, from: Spot, to: Spot) -> Move {
  claim if fails { identical(self, old self) }

  // It's the move that was asked for, and it does just what such a move should.
  claim if succeeds {
    result.answers(from, to) and makes_move(old self, self, result)
  }

  // A move gives no trace to anything that isn't at one end of the drag.
  claim every thing: Thing {
    has_part = (old self).has_at(from, thing) or (old self).has_at(to, thing) or @has_at(to, thing)
    has_part or carried(@ledger.entries, thing) == carried(old @ledger.entries, thing)
  }

  // Whatever is in the sink is out of use.
  claim every washing in old @sink {
    if succeeds {
      from != home_of(washing.item) and to != home_of(washing.item)
    }
  }

  // Any other tool can be washed once it's empty, so the cook is never stuck with a trace.
  claim if from is :tool(tool) and to == :sink {
    succeeds
      == (not (old @foods).has(tool) and every washing in old @sink { washing.item != :tool(tool) })
  }

  // The apprentice can be sent to wash his hands if they're used, and that's all.
  claim if from == :hands or to == :hands {
    succeeds == (to == :sink and (old self).is_apprentice_about() and (old @ledger).is_used(:hands))
  }

  // No move takes a trace off anything, so cooking can't stand in for washing.
  claim every thing: Thing {
    every trace: Trace {
      if carried(old @ledger.entries, thing).has(trace) {
        carried(@ledger.entries, thing).has(trace)
      }
    }
  }

  move = plan(self, from, to)
  match move {
    :put(source, surface) => @put(source, surface)
    :work(utensil, surface, prep) => @work(utensil, surface, prep)
    :plate(surface, number, part) => @plate(surface, number, part)
    :wash(item) => @start_washing(item)
    :discard(surface) => _ = @lift(surface)
    :replace_plate(number) => @replace_plate(number)
  }

  move
}

// Has the apprentice do a deed. Returns false, and touches nothing, if it's impossible.
pub fn Kitchen.meddle(edit self, deed: Deed) -> Bool {
  claim result == deed.is_possible(old self)
  claim if result { does_deed(old self, self, deed) } else { identical(self, old self) }

  // A tool that's in the sink is safe from him.
  claim every washing in old @sink {
    thing = washing.item.thing()
    thing == :hands or carried(@ledger.entries, thing) == carried(old @ledger.entries, thing)
  }

  // He never takes a trace off anything.
  claim every thing: Thing {
    every trace: Trace {
      if carried(old @ledger.entries, thing).has(trace) {
        carried(@ledger.entries, thing).has(trace)
      }
    }
  }

  if not deed.is_possible(self) { return false }
  match deed {
    :raid(ingredient) => {
      piece = Thing.food(ingredient, @next_id())
      @ledger.touch(piece, :hands, actor: :apprentice)
    }
    :borrow(tool) => @ledger.touch(:hands, :tool(tool), actor: :apprentice)
    :taste(surface) => {
      food = @foods.get(surface) else panic("a possible taste has its food")
      @ledger.touch(:hands, :tool(:spoon), actor: :apprentice)
      @ledger.touch(:tool(:spoon), food.thing(), actor: :apprentice)
      @ledger.touch(:tool(:spoon), :tool(surface), actor: :apprentice)
    }
    :straighten(number) => {
      plate = @rail[@position_of(number)].plate()
      @ledger.touch(:hands, plate, actor: :apprentice)
    }
  }

  true
}

fn Kitchen.put(edit self, source: Source, surface: Tool) {
  proved require not @is_washing(:tool(surface))

  var food = match source {
    :crate(ingredient) => Food { id: @next_id(), ingredient }
    :surface(other) => @lift(other)
  }

  if surface.kind == :pan {
    food.prep = :fried
    food.ready_at = @now() + fry_time
  }

  @ledger.touch(food.thing(), :tool(surface))
  @foods[surface] = food
}

// The utensil goes through the food and meets what's under it.
fn Kitchen.work(edit self, utensil: Tool, surface: Tool, prep: Prep) {
  food = @lift(surface)
  @ledger.touch(:tool(utensil), food.thing())
  @ledger.touch(:tool(utensil), :tool(surface))
  @foods[surface] = Food { ..food, prep }
}

fn Kitchen.plate(edit self, surface: Tool, number: Int, part: Part) {
  food = @lift(surface)
  position = @position_of(number)
  @ledger.touch(food.thing(), @rail[position].plate())
  @rail[position].plated.push(part)
}

fn Kitchen.start_washing(edit self, item: Washable) {
  proved require if item is :tool(tool) { not @foods.has(tool) }

  free_at = @sink.last()?.done_at else @now()
  @sink.push(Washing { item, done_at: free_at + wash_time })
}

fn Kitchen.replace_plate(edit self, number: Int) {
  position = @position_of(number)
  plate_id = @next_id()
  @rail[position] = Ticket { ..@rail[position], plate_id, plated: [] }
}

fn Kitchen.lift(edit self, surface: Tool) -> Food {
  @foods.swap_remove(surface) else panic("a planned move has its food")
}

fn Kitchen.position_of(self, number: Int) -> Int {
  @rail.find_where(ticket => ticket.number == number) else panic("a planned move has its ticket")
}

fn Kitchen.next_id(edit self) -> Int {
  @last_id += 1
  @last_id
}
