// A returned plate or a failed swab, and the chains that explain it.
import ./ledger { Ledger, carried }
import ./moves { Spot }
import ./things { Thing }
import ./tickets { Ticket }
import ./traces { Trace, Traces }
import ./trail { Link, all_mattered, follow, is_real }

pub type Cause = returned(Ticket) | swab(Spot)

// `thing` was examined for the `banned` traces at `time`, when the ledger had `count` entries.
pub data Case { cause: Cause, thing: Thing, banned: Traces, time: Int, count: Int }

pub data Chain { key trace: Trace, links: List<Link> }

// Whether the ledger bears a case out: `count` is where it stood at `time`, and a thing other
// than food then carried something that was banned. A swab of a tool or his hands is about them.
pub spec fn Case.stands(self, ledger: Ledger) -> Bool {
  0 <= @count <= ledger.entries.size
    and @time <= ledger.now
    and every i, entry in ledger.entries {
      if i < @count { entry.time <= @time } else { entry.time >= @time }
    }
    and @thing is not :food(_, _)
    and (if @cause is :swab(:tool(tool)) { @thing == :tool(tool) })
    and (if @cause == :swab(:hands) { @thing == :hands })
    and carried(ledger.entries[..@count], @thing).overlaps(@banned)
}

// Nothing that happens later, such as washing the evidence, can undo a case.
pub proof fn still_stands(case: Case, earlier: Ledger, later: Ledger) {
  require case.stands(earlier) and later.continues(earlier)

  about case.stands(earlier), later.continues(earlier)
  claim case.stands(later)
}

pub fn Case.open(ledger: Ledger, cause: Cause, thing: Thing, banned: Traces) -> Case {
  Case { cause, thing, banned, time: ledger.now, count: ledger.entries.size }
}

pub fn Case.chains(self, ledger: Ledger) -> List<Chain> {
  require 0 <= @count <= ledger.entries.size
  claim every chain in result {
    is_real(ledger.entries, @count, @thing, chain.trace, chain.links)
      and all_mattered(ledger.entries, chain.trace, chain.links)
  }

  // Each banned trace that was there is explained once, and nothing else is held against the cook.
  claim every trace: Trace {
    (any chain in result { chain.trace == trace })
      == (@banned.has(trace) and carried(ledger.entries[..@count], @thing).has(trace))
  }

  claim every later in 0..result.size {
    every earlier in 0..later { result[earlier].trace != result[later].trace }
  }

  // She never pins up an empty case or an empty chain, or blames a touch that came after the case.
  claim if @stands(ledger) { not result.is_empty() }
  claim if @stands(ledger) {
    every chain in result {
      not chain.links.is_empty() and every link in chain.links { link.time <= @time }
    }
  }

  found = ledger.traces_after(@count, @thing)
  var chains = List<Chain>()
  for i, trace in Trace.all {
    invariant every chain in chains {
      Int(chain.trace) < i and @banned.has(chain.trace) and found.has(chain.trace)
    }

    invariant every seen in Trace.all[..i] {
      if @banned.has(seen) and found.has(seen) {
        any chain in chains { chain.trace == seen }
      }
    }

    if @banned.has(trace) and found.has(trace) {
      chains.push(Chain { trace, links: follow(ledger, @count, @thing, trace) })
    }
  }

  chains
}
