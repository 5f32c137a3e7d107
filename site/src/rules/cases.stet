// A returned plate or a failed swab, and the chains that explain it.
import ./ledger { Ledger, carried }
import ./moves { Spot }
import ./things { Thing }
import ./tickets { Ticket }
import ./traces { Trace, Traces }
import ./trail { Link, follow, is_real }

pub type Cause = returned(Ticket) | swab(Spot)

// `thing` was examined for the `banned` traces at `time`, when the ledger had `count` entries.
pub data Case { cause: Cause, thing: Thing, banned: Traces, time: Int, count: Int }

pub data Chain { key trace: Trace, links: List<Link> }

pub fn Case.open(ledger: Ledger, cause: Cause, thing: Thing, banned: Traces) -> Case {
  Case { cause, thing, banned, time: ledger.now, count: ledger.entries.size }
}

pub fn Case.chains(self, ledger: Ledger) -> List<Chain> {
  require 0 <= @count <= ledger.entries.size
  claim every chain in result {
    is_real(ledger.entries, @count, @thing, chain.trace, chain.links)
  }

  // Each banned trace that was there is explained, and nothing else is held against the cook.
  claim every trace: Trace {
    (any chain in result { chain.trace == trace })
      == (@banned.has(trace) and carried(ledger.entries[..@count], @thing).has(trace))
  }

  found = ledger.traces_after(@count, @thing)
  var chains = List<Chain>()
  for trace in Trace.all {
    if @banned.has(trace) and found.has(trace) {
      chains.push(Chain { trace, links: follow(ledger, @count, @thing, trace) })
    }
  }

  chains
}
