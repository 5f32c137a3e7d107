// One night's service. Orders come in, plates go out and guests run out of patience, while the
// sink, the apprentice and the inspector take their turns. filing.stet keeps what she finds.
import random { Rng }
import ./apprentice { Apprentice }
import ./cases { Case }
import ./clock { second }
import ./effects { makes_move, passes_tick }
import ./filing {
  File, agree_with_ledger, agree_with_swabs, are_kept, count_findings, file_finding, is_filed,
}
import ./grade { Tally }
import ./inspector { Gaze, Inspector, Phase, Swab, phase_at }
import ./kitchen { Kitchen }
import ./ledger { Entry, carried }
import ./menu { random_order }
import ./moves { Move, Spot, is_allowed }
import ./nights { Night }
import ./tickets { Ticket }
import ./traces { Trace }

pub const rail_size = 4

// A cook who clears the rail gets the next order this soon.
const breather = 1 * second

pub type Verdict = enjoyed | returned | walked_out
pub data Outcome { time: Int, ticket: Ticket, verdict: Verdict }

pub type Service {
  pub readonly night: Night,
  pub readonly kitchen: Kitchen,
  // His turn never begins unless he's in the kitchen.
  pub readonly apprentice: Apprentice,
  pub readonly inspector: Inspector,
  pub readonly outcomes: List<Outcome> = [],
  pub readonly files: List<File> = [],
  next_order_at: Int = 0,
  rng: Rng,
}
  claim every pub method {
    @night == old @night and @inspector.arrives_at == old @inspector.arrives_at
  }
  // What has happened stays as it was, so the report can be trusted.
  claim every pub method { @kitchen.ledger.continues(old @kitchen.ledger) }
  claim every pub method {
    are_kept(old @files, @files)
      and (old @outcomes).is_prefix_of(@outcomes)
      and (old @inspector.swabs).is_prefix_of(@inspector.swabs)
  }
  claim every pub method except [drag, tick] { differs_only_in_rail(@kitchen, old @kitchen) }
  claim every pub method except [tick] {
    identical(@inspector, old @inspector) and identical(@apprentice, old @apprentice)
  }
  claim every pub method except [serve, tick] { @files == old @files }
  claim @kitchen.has_apprentice == (@night == :sunday)
  // The apprentice touches nothing while a swab is on its way. Within an instant he comes before
  // her, so he may still finish a deed as she's about to choose, but not as she's about to swab.
  claim every entry in @kitchen.ledger.entries {
    if entry.is_made_by(:apprentice) {
      phase_at(entry.time, @inspector.arrives_at) is not :waiting | :swabbing
    }
  }
  // She swabs only three seconds after she began to eye something. Her gaze begins only as a round
  // starts, it lasts for no more than three seconds, and a swab comes only at the end of it.
  claim if @inspector.eyeing is not none { @phase() is :choosing | :waiting }
  claim every pub method {
    was_idle = old @inspector.eyeing is none
    (if was_idle and @inspector.eyeing is not none { @phase() == :choosing })
      and if @inspector.swabs != old @inspector.swabs { not was_idle and @phase() == :swabbing }
  }
  claim every swab in @inspector.swabs { swab.time <= @now() }
  // The files have each returned plate and each failed swab, and nothing else.
  claim agree_with_ledger(@files, @kitchen.ledger) and agree_with_swabs(@files, @inspector.swabs)
  claim count_findings(@files)
    == @outcomes.count(outcome => outcome.verdict == :returned)
      + @inspector.swabs.count(swab => not swab.is_clean)
  // No plate reaches a guest without being checked by `serve`.
  claim every pub method except [serve] {
    every i in old @outcomes.size..@outcomes.size { @outcomes[i].verdict == :walked_out }
  }
  // Every guest has had a verdict, or has a ticket on one of the hooks that the page draws.
  claim @kitchen.orders_taken == @outcomes.size + @kitchen.rail.size
  claim every ticket in @kitchen.rail { 0 <= ticket.hook < rail_size }
  // A night that's over stays over, and its result is final.
  claim every pub method {
    if old @is_over() {
      @is_over() and @outcomes == old @outcomes and @inspector.swabs == old @inspector.swabs
    }
  }

// So the cook always has three seconds between a touch of his and the next swab.
pub proof fn no_swab_is_sprung(service: Service, entry: Entry, swab: Swab) {
  require service.kitchen.ledger.entries.has(entry) and entry.is_made_by(:apprentice)
  require service.inspector.swabs.has(swab) and swab.time >= entry.time
  claim swab.time - entry.time >= 3 * second
}

pub fn Service.new(night: Night, seed: Int) -> Service {
  // A night starts spotless, and the inspector is due halfway through.
  claim result.kitchen.ledger.entries.is_empty() and result.now() == 0
  claim result.night == night and 2 * result.inspector.arrives_at == night.length
  claim result.apprentice.activity == :idle and result.apprentice.ticks_left == 8 * second
  claim every ticket in result.kitchen.rail { ticket.leaves_at == night.patience }

  inspector = Inspector(night.length / 2, random.stream(seed, 1))
  apprentice = Apprentice(random.stream(seed, 2))
  kitchen = Kitchen(has_apprentice: night.has_apprentice())
  var service = Service { night, kitchen, apprentice, inspector, rng: random.stream(seed, 0) }
  service.take_order()
  service
}

pub fn Service.now(self) -> Int { @kitchen.now() }
pub fn Service.gaze(self) -> Gaze { @inspector.gaze(@kitchen) }
pub fn Service.is_taking_orders(self) -> Bool { @now() < @night.length }
pub fn Service.is_over(self) -> Bool { not @is_taking_orders() and @kitchen.rail.is_empty() }

pub fn Service.count(self, verdict: Verdict) -> Size {
  @outcomes.count(outcome => outcome.verdict == verdict)
}

pub fn Service.tally(self) -> Tally {
  // The grade counts every guest who has left, and charges for just what's in the files.
  claim result.enjoyed + result.returned + result.walked_out == @outcomes.size
  claim result.enjoyed == @outcomes.count(outcome => outcome.verdict == :enjoyed)
  claim result.returned == @outcomes.count(outcome => outcome.verdict == :returned)
  claim result.returned + result.failed_swabs == count_findings(@files)

  Tally {
    enjoyed: @count(:enjoyed),
    returned: @count(:returned),
    walked_out: @count(:walked_out),
    failed_swabs: @inspector.swabs.count(swab => not swab.is_clean),
  }
}

pub fn Service.drag(edit self, from: Spot, to: Spot) -> Move {
  claim succeeds == is_allowed(old @kitchen, from, to)
  claim if succeeds {
    result.answers(from, to) and makes_move(old @kitchen, @kitchen, result)
  }

  claim if fails { identical(self, old self) }
  claim identical(self, Service { ..old self, kitchen: @kitchen }) and @now() == old @now()

  @kitchen.drag(from, to)
}

// Sends out a ticket's plate. Returns none, and does nothing, unless its dish is complete.
pub fn Service.serve(edit self, number: Int) -> Verdict? {
  spec before = old @kitchen
  claim (result is not none) == (before.ticket(number) is some(ticket) and ticket.is_complete())
  claim if result is none { identical(self, old self) }

  // A plate is refused exactly when it carries something that its ticket forbids.
  claim if result is some(verdict) and before.ticket(number) is some(ticket) {
    on_plate = carried(before.ledger.entries, :plate(ticket.plate_id))
    is_unsafe = any trace: Trace { ticket.order.forbids.has(trace) and on_plate.has(trace) }
    verdict == (if is_unsafe { Verdict.returned } else { Verdict.enjoyed })
      and @outcomes == old @outcomes + [Outcome { time: before.now(), ticket, verdict }]
  }

  // No plate comes back without a case, and no case is opened over a plate that was eaten.
  claim if result != :returned { @files == old @files }
  claim if result == :returned and before.ticket(number) is some(ticket) {
    @files.last()?.case is some(case)
      and @files == old @files + [File { case }]
      and case.cause == :returned(ticket)
      and case.time == before.now()
      and case.thing == :plate(ticket.plate_id)
      and case.banned == ticket.order.forbids
      and case.count == before.ledger.entries.size
  }

  // That ticket leaves the rail, and the others are as they were.
  claim if result is not none {
    @kitchen.rail == before.rail.filter(other => other.number != number)
  }

  ticket = try @kitchen.ticket(number)
  if not ticket.is_complete() { return none }
  verdict: Verdict = if ticket.is_refused(@kitchen.ledger) { :returned } else { :enjoyed }
  @settle(ticket, verdict)
  verdict
}

pub fn Service.tick(edit self) {
  claim if old @is_over() { identical(self, old self) }
  claim @apprentice.has_kept_to_warning(old @apprentice, old @kitchen, @kitchen)
  claim @has_kept_guests(old @kitchen)

  // The inspector has one turn, and what she finds is filed.
  claim Inspector.act.calls.size <= 1
  claim if not old @is_over() {
    any Inspector.act(_, seen) returned found {
      @has_taken_turns(old self, seen) and is_filed(found, old @files, @files, @kitchen.ledger)
    }
  }

  if @is_over() { return }

  // This is asked first, since the tick that ends his wash is one that he spent at the sink.
  is_free = @kitchen.is_apprentice_about() and not @inspector.is_about_to_swab(@now())
  @kitchen.tick()
  if is_free { @apprentice.go_on(edit @kitchen) }
  if @inspector.act(@kitchen) is some(finding) {
    _ = file_finding(edit @files, finding, @kitchen.ledger)
  }

  @lose_impatient_guests()
  if @is_taking_orders() and @now() >= @next_order_at and @kitchen.rail.size < rail_size {
    @take_order()
  }
}

// The sink comes first, and then the apprentice. The inspector comes after them and before any
// guest leaves, and `seen` is the kitchen as she finds it.
spec fn Service.has_taken_turns(self, before: Service, seen: Kitchen) -> Bool {
  is_after_theirs = if before.is_apprentice_still() {
    passes_tick(before.kitchen, seen) and identical(@apprentice, before.apprentice)
  } else {
    any washed: Kitchen {
      passes_tick(before.kitchen, washed)
        and @apprentice.has_gone_on(before.apprentice, washed, seen)
    }
  }

  is_after_theirs
    and @inspector.has_taken_turn(before.inspector, seen)
    and seen.rail == before.kitchen.rail
    and differs_only_in_rail(@kitchen, seen)
}

// His turn stands still while he's at the sink, and for the three seconds before each swab is due.
spec fn Service.is_apprentice_still(self) -> Bool {
  @night != :sunday or @kitchen.is_washing(:hands) or @phase() is :choosing | :waiting
}

spec fn Service.phase(self) -> Phase { phase_at(@now(), @inspector.arrives_at) }

// A guest stays, with the same ticket and plate, until their patience runs out. A new one has an
// empty plate, and all of the night's patience.
spec fn Service.has_kept_guests(self, before: Kitchen) -> Bool {
  (every ticket in before.rail { @kitchen.rail.has(ticket) == (ticket.leaves_at > @now()) })
    and every ticket in @kitchen.rail {
      is_new = ticket.number > before.orders_taken and ticket.plated.is_empty()
      before.rail.has(ticket) or (is_new and ticket.leaves_at == @now() + @night.patience)
    }
}

spec fn differs_only_in_rail(kitchen: Kitchen, earlier: Kitchen) -> Bool {
  kitchen.ledger == earlier.ledger
    and kitchen.sink == earlier.sink
    and identical(kitchen.foods, earlier.foods)
}

// Guests come and go without any effect on the cooking or the inspection.
spec fn Service.differs_only_in_guests(self, earlier: Service) -> Bool {
  differs_only_in_rail(@kitchen, earlier.kitchen)
    and identical(@inspector, earlier.inspector)
    and @files == earlier.files
}

fn Service.lose_impatient_guests(edit self) {
  spec waiting = old @kitchen.rail
  claim @differs_only_in_guests(old self)
  claim @kitchen.orders_taken == old @kitchen.orders_taken
  claim every ticket: Ticket {
    @kitchen.rail.has(ticket) == (waiting.has(ticket) and ticket.leaves_at > @now())
  }

  claim (old @outcomes).is_prefix_of(@outcomes)
  claim every i in old @outcomes.size..@outcomes.size { @outcomes[i].verdict == :walked_out }

  now = @now()
  leaving = @kitchen.rail.filter(ticket => ticket.leaves_at <= now)
  prove every later in 0..leaving.size {
    every earlier in 0..later { leaving[earlier].number < leaving[later].number }
  }

  for gone, ticket in leaving {
    invariant every other: Ticket {
      @kitchen.rail.has(other) == (waiting.has(other) and not leaving[..gone].has(other))
    }

    @settle(ticket, :walked_out)
  }
}

fn Service.take_order(edit self) {
  proved require @kitchen.rail.size < rail_size
  claim @differs_only_in_guests(old self) and @outcomes == old @outcomes
  claim @kitchen.rail.last() is some(added)
    and @kitchen.rail == old @kitchen.rail + [added]
    and added.number == old @kitchen.orders_taken + 1
    and added.plated.is_empty()
    and added.leaves_at == @now() + @night.patience

  scripted = @night.opening_orders()
  order = scripted.get(@kitchen.orders_taken) else random_order(edit @rng, @night.allergy_percent)
  @kitchen.add_ticket(order, @night.patience)
  @next_order_at = @now() + @night.order_gap
}

fn Service.settle(edit self, ticket: Ticket, verdict: Verdict) {
  proved require @kitchen.rail.has(ticket)
  proved require if verdict == :returned { ticket.is_refused(@kitchen.ledger) }
  claim @outcomes == old @outcomes + [Outcome { time: @now(), ticket, verdict }]
  claim every other: Ticket {
    @kitchen.rail.has(other) == ((old @kitchen.rail).has(other) and other != ticket)
  }

  @outcomes.push(Outcome { time: @now(), ticket, verdict })
  if verdict == :returned {
    finding = Case.open(@kitchen.ledger, :returned(ticket), ticket.plate(), ticket.order.forbids)
    _ = file_finding(edit @files, finding, @kitchen.ledger)
  }

  @kitchen.remove_ticket(ticket.number)
  if @kitchen.rail.is_empty() { @next_order_at = min(@next_order_at, @now() + breather) }
}
