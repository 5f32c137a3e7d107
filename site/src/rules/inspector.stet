// The inspector arrives halfway through service. She eyes something, and a moment later swabs it.
import random { Rng }
import ./cases { Case }
import ./clock { second }
import ./kitchen { Kitchen }
import ./ledger { carried }
import ./moves { Spot }
import ./things { Thing, Tool }
import ./traces { Traces }

pub const warning_time = 3 * second
const swab_gap = 12 * second

// Something that she can swab. The food that's on it excuses that food's own traces, and no others.
data Target { spot: Spot, thing: Thing, excused: Traces }

pub data Swab { time: Int, spot: Spot, is_clean: Bool }

pub type Inspector {
  pub readonly arrives_at: Int,
  pub readonly eyeing: Spot? = none,
  pub readonly swabs: List<Swab> = [],
  rng: Rng,
}
  claim every swab in @swabs { swab.time >= @arrives_at }

pub fn Inspector.new(arrives_at: Int, take rng: Rng) -> Inspector { Inspector { arrives_at, rng } }

// Does what's due at this tick, and returns the case if a swab has just failed.
pub fn Inspector.act(edit self, kitchen: Kitchen) -> Case? {
  // She never makes a false accusation.
  claim if result is some(case) {
    case.count == kitchen.ledger.entries.size
      and carried(kitchen.ledger.entries, case.thing).overlaps(case.banned)
  }

  since_arrival = kitchen.now() - @arrives_at
  if since_arrival < 0 { return none }
  if since_arrival % swab_gap == 0 {
    favorite: Spot? = if since_arrival == 0 { :tool(:spoon) } else { none }
    @eyeing = choose(edit @rng, kitchen, favorite)?.spot
  }

  if since_arrival % swab_gap != warning_time { return none }

  // If what she was eyeing has been whisked away, she swabs something else at once.
  eyed = @eyeing.take()
  target = try choose(edit @rng, kitchen, eyed)
  banned = target.excused.complement()
  is_clean = not kitchen.ledger.traces_on(target.thing).overlaps(banned)
  @swabs.push(Swab { time: kitchen.now(), spot: target.spot, is_clean })
  if is_clean {
    none
  } else {
    Case.open(kitchen.ledger, :swab(target.spot), target.thing, banned)
  }
}

fn choose(edit rng: Rng, kitchen: Kitchen, preferred: Spot?) -> Target? {
  within_reach = targets(kitchen)
  if within_reach.first_where(target => target.spot == preferred) is some(target) { return target }
  rng.choice(within_reach)
}

fn targets(kitchen: Kitchen) -> List<Target> {
  var found = List<Target>()
  for tool in Tool.all {
    if kitchen.is_washing(tool) { continue }
    excused = kitchen.foods.get(tool).map(food => food.ingredient.traces) else Traces {}
    found.push(Target { spot: :tool(tool), thing: :tool(tool), excused })
  }

  for ticket in kitchen.rail {
    if ticket.plated.is_empty() { continue }
    var excused = Traces {}
    for part in ticket.plated { excused = excused.union(part.ingredient.traces) }
    found.push(Target { spot: :plate(ticket.number), thing: ticket.plate(), excused })
  }

  found
}
