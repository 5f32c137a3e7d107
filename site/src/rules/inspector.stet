// The inspector arrives halfway through service. She eyes something, and a moment later swabs it.
import random { Rng }
import ./cases { Case }
import ./clock { second }
import ./kitchen { Kitchen }
import ./ledger { carried }
import ./moves { Spot }
import ./things { Thing, Tool }
import ./traces { Trace, Traces }

pub const warning_time = 3 * second
const round_time = 12 * second

// Something that she can swab, and the traces that she won't hold against it.
data Target { spot: Spot, thing: Thing, excused: Traces }

pub data Swab { time: Int, spot: Spot, is_clean: Bool }

// She's `searching` if what she was eyeing has been whisked away, and may then swab anything.
pub type Gaze = idle | eyeing(Spot) | searching

pub type Inspector {
  pub readonly arrives_at: Int,
  pub readonly eyeing: Spot? = none,
  pub readonly swabs: List<Swab> = [],
  rng: Rng,
}
  claim every swab in @swabs { phase_at(swab.time, @arrives_at) == :swabbing }

pub fn Inspector.new(arrives_at: Int, take rng: Rng) -> Inspector { Inspector { arrives_at, rng } }

pub type Phase = absent | choosing | waiting | swabbing | resting

// A round, as every claim states it, apart from the code. One starts as she arrives, and another
// every twelve seconds. She chooses what to eye in its first instant, and swabs three seconds
// later.
pub spec fn phase_at(time: Int, arrives_at: Int) -> Phase {
  if time < arrives_at { return :absent }
  into_round = (time - arrives_at) % (12 * second)
  if into_round == 0 { return :choosing }
  if into_round < 3 * second { return :waiting }
  if into_round == 3 * second { :swabbing } else { :resting }
}

// The rule for a swab, stated apart from the code. She can reach a tool or an apprentice that isn't
// at the sink, and a plate that's been started.
pub spec fn swabbed_at(kitchen: Kitchen, spot: Spot) -> Thing? {
  match spot {
    :tool(tool) if not kitchen.is_washing(:tool(tool)) => Thing.tool(tool)
    :hands if kitchen.has_apprentice and not kitchen.is_washing(:hands) => Thing.hands
    :plate(number) if kitchen.ticket(number) is some(ticket) and ticket.plated.size > 0 =>
      Thing.plate(ticket.plate_id)
    else => none
  }
}

// A trace is excused on a tool if the food that's sitting there has it by nature, and on a plate if
// any part of the ordered dish does, plated or not. None is excused on his hands.
pub spec fn is_excused(kitchen: Kitchen, spot: Spot, trace: Trace) -> Bool {
  match spot {
    :tool(tool) => kitchen.foods.get(tool) is some(food) and food.ingredient.traces.has(trace)
    :plate(number) => kitchen.ticket(number) is some(ticket)
      and (ticket.order.dish.main.ingredient.traces.has(trace)
        or ticket.order.dish.side.ingredient.traces.has(trace))
    else => false
  }
}

pub spec fn has_stray_trace(kitchen: Kitchen, spot: Spot) -> Bool {
  thing = swabbed_at(kitchen, spot) else return false
  any trace: Trace {
    carried(kitchen.ledger.entries, thing).has(trace) and not is_excused(kitchen, spot, trace)
  }
}

// The swab is of something within reach, and passes exactly when all that it carries is excused.
pub spec fn Swab.is_fair(self, kitchen: Kitchen) -> Bool {
  swabbed_at(kitchen, @spot) is not none
    and @time == kitchen.ledger.now
    and @is_clean != has_stray_trace(kitchen, @spot)
}

// What one tick must make of the inspector, in this kitchen.
pub spec fn Inspector.has_taken_turn(self, before: Inspector, kitchen: Kitchen) -> Bool {
  phase = phase_at(kitchen.ledger.now, before.arrives_at)
  can_reach_any = any spot: Spot { swabbed_at(kitchen, spot) is not none }

  // As a round starts, she eyes something that's within reach.
  if phase == :choosing {
    return @swabs == before.swabs
      and if @eyeing is some(spot) {
        swabbed_at(kitchen, spot) is not none
      } else {
        not can_reach_any
      }
  }

  if phase != :swabbing { return @swabs == before.swabs and @eyeing == before.eyeing }

  // She skips the swab if she had nothing to eye, or has nothing to swab.
  if before.eyeing is none or not can_reach_any {
    return @swabs == before.swabs and @eyeing is none
  }

  // Otherwise she takes one fair swab, of that thing if it's still there.
  swab = @swabs.last() else return false
  @swabs == before.swabs + [swab]
    and swab.is_fair(kitchen)
    and @eyeing is none
    and if before.eyeing is some(spot) and swabbed_at(kitchen, spot) is not none {
      swab.spot == spot
    }
}

pub fn Inspector.gaze(self, kitchen: Kitchen) -> Gaze {
  // The cook is warned about a thing exactly when it's the one that she's bound to swab.
  claim every spot: Spot {
    (result == :eyeing(spot)) == (@eyeing == spot and swabbed_at(kitchen, spot) is not none)
  }

  claim (result == :idle) == (@eyeing is none)

  spot = @eyeing else return :idle
  if targets(kitchen).any(target => target.spot == spot) { :eyeing(spot) } else { :searching }
}

// How long ago her latest round started, or none before she arrives.
pub fn Inspector.time_into_round(self, now: Int) -> Int? {
  if now < @arrives_at { none } else { (now - @arrives_at) % round_time }
}

pub fn Inspector.is_about_to_swab(self, now: Int) -> Bool {
  @time_into_round(now) is some(elapsed) and elapsed < warning_time
}

// Does what's due at this tick, and returns the case if a swab has just failed.
pub fn Inspector.act(edit self, kitchen: Kitchen) -> Case? {
  // She never makes a false accusation.
  claim if result is some(case) {
    case.count == kitchen.ledger.entries.size
      and carried(kitchen.ledger.entries, case.thing).overlaps(case.banned)
  }

  claim @arrives_at == old @arrives_at and @has_taken_turn(old self, kitchen)

  // She has a case to file exactly when a swab fails.
  claim (result is not none) == (@swabs.size > old @swabs.size and @swabs.last()?.is_clean == false)

  // The case is about what she swabbed, and bans just the traces that weren't excused.
  claim if result is some(case) and @swabs.last() is some(swab) {
    case.cause == :swab(swab.spot)
      and case.thing == swabbed_at(kitchen, swab.spot)
      and case.time == kitchen.ledger.now
      and every trace: Trace {
        case.banned.has(trace) != is_excused(kitchen, swab.spot, trace)
      }
  }

  // No plate is blamed for what its guest ordered, and none passes that its guest would refuse.
  claim if result is some(case) and case.cause is :swab(:plate(number)) {
    kitchen.ticket(number) is some(ticket) and not case.banned.overlaps(ticket.order.dish.traces())
  }

  claim if @swabs.size > old @swabs.size and @swabs.last()?.spot is some(:plate(number)) {
    kitchen.ticket(number) is some(ticket)
      and if ticket.is_refused(kitchen.ledger) { result is not none }
  }

  // She starts with the apprentice's hands, if she can reach them.
  claim if kitchen.ledger.now == @arrives_at and swabbed_at(kitchen, :hands) is not none {
    @eyeing == :hands
  }

  elapsed = try @time_into_round(kitchen.now())
  if elapsed == 0 {
    first: Spot = if kitchen.has_apprentice { :hands } else { :tool(:spoon) }
    favorite: Spot? = if kitchen.now() == @arrives_at { first } else { none }
    @eyeing = choose(edit @rng, kitchen, favorite)?.spot
  }

  if elapsed != warning_time { return none }

  // If she had nothing to eye, she skips this swab. If what she was eyeing has been whisked away,
  // she swabs something else at once.
  eyed = try @eyeing.take()
  target = try choose(edit @rng, kitchen, eyed)
  is_clean = target.passes(kitchen)
  @swabs.push(Swab { time: kitchen.now(), spot: target.spot, is_clean })
  if is_clean {
    none
  } else {
    Case.open(kitchen.ledger, :swab(target.spot), target.thing, target.excused.complement())
  }
}

pub fn would_fail(kitchen: Kitchen, spot: Spot) -> Bool {
  claim result == has_stray_trace(kitchen, spot)

  targets(kitchen).any(target => target.spot == spot and not target.passes(kitchen))
}

fn Target.passes(self, kitchen: Kitchen) -> Bool {
  not kitchen.ledger.traces_on(@thing).overlaps(@excused.complement())
}

spec fn Target.is_true_of(self, kitchen: Kitchen) -> Bool {
  @thing == swabbed_at(kitchen, @spot)
    and every trace: Trace { @excused.has(trace) == is_excused(kitchen, @spot, trace) }
}

fn choose(edit rng: Rng, kitchen: Kitchen, preferred: Spot?) -> Target? {
  claim if result is some(target) { target.is_true_of(kitchen) }
  claim if result is none {
    every spot: Spot { swabbed_at(kitchen, spot) is none }
  }

  claim if preferred is some(spot) and swabbed_at(kitchen, spot) is not none {
    result?.spot == spot
  }

  within_reach = targets(kitchen)
  if within_reach.first_where(target => target.spot == preferred) is some(target) { return target }
  rng.choice(within_reach)
}

spec fn covers(found: [Target], kitchen: Kitchen, spot: Spot) -> Bool {
  swabbed_at(kitchen, spot) is none or any target in found { target.spot == spot }
}

fn targets(kitchen: Kitchen) -> List<Target> {
  claim every target in result { target.is_true_of(kitchen) }
  claim every spot: Spot { covers(result, kitchen, spot) }

  var found = List<Target>()
  for i, tool in Tool.all {
    invariant every target in found { target.is_true_of(kitchen) }
    invariant every seen in Tool.all[..i] { covers(found, kitchen, :tool(seen)) }

    if kitchen.is_washing(:tool(tool)) { continue }
    excused = kitchen.foods.get(tool).map(food => food.ingredient.traces) else Traces {}
    found.push(Target { spot: :tool(tool), thing: :tool(tool), excused })
  }

  for i, ticket in kitchen.rail {
    invariant every target in found { target.is_true_of(kitchen) }
    invariant every tool: Tool { covers(found, kitchen, :tool(tool)) }
    invariant every seen in kitchen.rail[..i] { covers(found, kitchen, :plate(seen.number)) }

    if ticket.plated.is_empty() { continue }
    excused = ticket.order.dish.traces()
    found.push(Target { spot: :plate(ticket.number), thing: ticket.plate(), excused })
  }

  if kitchen.is_apprentice_about() {
    found.push(Target { spot: :hands, thing: :hands, excused: Traces {} })
  }

  found
}
