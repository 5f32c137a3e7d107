// One night's service: orders come in, plates go out, and guests run out of patience.
import random { Rng }
import ./cases { Case }
import ./clock { second }
import ./grade { Tally }
import ./inspector { Inspector }
import ./kitchen { Kitchen }
import ./ledger { carried }
import ./menu { random_order }
import ./moves { Move, Spot }
import ./nights { Night }
import ./tickets { Ticket }
import ./traces { Trace }

pub const rail_size = 4

// A cook who clears the rail gets the next order this soon.
const breather = 1 * second

pub type Verdict = enjoyed | returned | walked_out
pub data Outcome { time: Int, ticket: Ticket, verdict: Verdict }

pub type Service {
  pub readonly night: Night,
  pub readonly kitchen: Kitchen = Kitchen(),
  pub readonly inspector: Inspector,
  pub readonly outcomes: List<Outcome> = [],
  pub readonly cases: List<Case> = [],
  next_order_at: Int = 0,
  rng: Rng,
}

pub fn Service.new(night: Night, seed: Int) -> Service {
  inspector = Inspector(night.length / 2, random.stream(seed, 1))
  var service = Service { night, inspector, rng: random.stream(seed, 0) }
  service.take_order()
  service
}

pub fn Service.now(self) -> Int { @kitchen.now() }
pub fn Service.is_taking_orders(self) -> Bool { @now() < @night.length }
pub fn Service.is_over(self) -> Bool { not @is_taking_orders() and @kitchen.rail.is_empty() }

pub fn Service.count(self, verdict: Verdict) -> Size {
  @outcomes.count(outcome => outcome.verdict == verdict)
}

pub fn Service.tally(self) -> Tally {
  Tally {
    enjoyed: @count(:enjoyed),
    returned: @count(:returned),
    walked_out: @count(:walked_out),
    failed_swabs: @inspector.swabs.count(swab => not swab.is_clean),
  }
}

pub fn Service.drag(edit self, from: Spot, to: Spot) -> Move { @kitchen.drag(from, to) }

// Sends out a ticket's plate. Returns none, and does nothing, unless its dish is complete.
pub fn Service.serve(edit self, number: Int) -> Verdict? {
  spec before = old @kitchen
  claim (result is not none) == (before.ticket(number) is some(ticket) and ticket.is_complete())
  claim if result is none { identical(self, old self) }

  // A plate is refused exactly when it carries something that its ticket forbids.
  claim if result is some(verdict) and before.ticket(number) is some(ticket) {
    on_plate = carried(before.ledger.entries, :plate(ticket.plate_id))
    is_unsafe = any trace: Trace { ticket.order.forbids.has(trace) and on_plate.has(trace) }
    verdict == (if is_unsafe { Verdict.returned } else { Verdict.enjoyed })
      and @outcomes == old @outcomes + [Outcome { time: before.now(), ticket, verdict }]
  }

  // No plate comes back without a case, and no case is opened over a plate that was eaten.
  claim @cases.size == old @cases.size + (if result == :returned { 1 } else { 0 })
  claim if result == :returned and before.ticket(number) is some(ticket) {
    @cases.last() is some(case)
      and case.thing == :plate(ticket.plate_id)
      and case.banned == ticket.order.forbids
      and case.count == before.ledger.entries.size
  }

  ticket = try @kitchen.ticket(number)
  if not ticket.is_complete() { return none }
  verdict: Verdict = if ticket.is_refused(@kitchen.ledger) { :returned } else { :enjoyed }
  if verdict == :returned {
    @cases.push(Case.open(@kitchen.ledger, :returned(ticket), ticket.plate(), ticket.order.forbids))
  }

  @settle(ticket, verdict)
  verdict
}

pub fn Service.tick(edit self) {
  if @is_over() { return }
  @kitchen.tick()
  if @inspector.act(@kitchen) is some(case) { @cases.push(case) }
  now = @now()
  for ticket in @kitchen.rail.filter(ticket => ticket.leaves_at <= now) {
    @settle(ticket, :walked_out)
  }

  if @is_taking_orders() and now >= @next_order_at and @kitchen.rail.size < rail_size {
    @take_order()
  }
}

fn Service.take_order(edit self) {
  scripted = @night.opening_orders()
  order = scripted.get(@kitchen.orders_taken) else random_order(edit @rng, @night.allergy_percent)
  @kitchen.add_ticket(order, @night.patience)
  @next_order_at = @now() + @night.order_gap
}

fn Service.settle(edit self, ticket: Ticket, verdict: Verdict) {
  @outcomes.push(Outcome { time: @now(), ticket, verdict })
  @kitchen.remove_ticket(ticket.number)
  if @kitchen.rail.is_empty() { @next_order_at = min(@next_order_at, @now() + breather) }
}
