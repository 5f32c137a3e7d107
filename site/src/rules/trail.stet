// Follows a trace backward through the ledger, to the food that brought it into the kitchen.
import ./ledger { Actor, Entry, Ledger, carried }
import ./things { Thing }
import ./traces { Trace }

// One touch in a chain. `entry` is its position in the ledger.
pub data Link { entry: Int, time: Int, actor: Actor, from: Thing, to: Thing }

spec fn is_recorded(entries: [Entry], link: Link) -> Bool {
  entry = entries.get(link.entry) else return false
  :touch(touch) = entry.event else return false
  sides = (touch.first, touch.second)
  entry.time == link.time
    and touch.actor == link.actor
    and (sides == (link.from, link.to) or sides == (link.to, link.from))
}

pub spec fn is_unwashed(entries: [Entry], thing: Thing, start: Int, end: Int) -> Bool {
  every i in start..end {
    if entries.get(i) is some(entry) and entry.event is :wash(item) { thing != item.thing() }
  }
}

// Whether these links truly explain why `thing` carried `trace` after `count` entries.
pub spec fn is_real(
  entries: [Entry],
  count: Int,
  thing: Thing,
  trace: Trace,
  links: [Link],
) -> Bool {
  latest = links.last() else return thing.own_traces().has(trace)
  starts_at_source = links[0].from.own_traces().has(trace)
  all_happened = every link in links { is_recorded(entries, link) }
  is_unbroken = every i in 1..links.size { leads_to(entries, links[i - 1], links[i]) }
  ends_at_thing =
    latest.to == thing and latest.entry < count and is_unwashed(entries, thing, latest.entry, count)
  starts_at_source and all_happened and is_unbroken and ends_at_thing
}

// What received the trace is what passed it on, afterward, and with no wash in between.
spec fn leads_to(entries: [Entry], earlier: Link, later: Link) -> Bool {
  earlier.to == later.from
    and earlier.entry < later.entry
    and earlier.time <= later.time
    and is_unwashed(entries, earlier.to, earlier.entry, later.entry)
}

// Whether each of these touches brought the trace to something that didn't have it.
pub spec fn all_mattered(entries: [Entry], trace: Trace, links: [Link]) -> Bool {
  every link in links {
    0 <= link.entry < entries.size and not carried(entries[..link.entry], link.to).has(trace)
  }
}

// The touches that brought a trace to a thing, earliest first, as of `count` entries.
pub fn follow(ledger: Ledger, count: Int, thing: Thing, trace: Trace) -> List<Link> {
  require 0 <= count <= ledger.entries.size
  proved require carried(ledger.entries[..count], thing).has(trace)
  claim is_real(ledger.entries, count, thing, trace, result)
  claim all_mattered(ledger.entries, trace, result)

  link = arrival(ledger, count, thing, trace) else return []
  var links = follow(ledger, link.entry, link.from, trace)
  links.push(link)
  links
}

// The touch at which a thing last gained a trace, or none if it has always had it.
fn arrival(ledger: Ledger, count: Int, thing: Thing, trace: Trace) -> Link? {
  require 0 <= count <= ledger.entries.size
  proved require carried(ledger.entries[..count], thing).has(trace)
  claim if result is none { thing.own_traces().has(trace) }
  claim if result is some(link) {
    link.to == thing
      and 0 <= link.entry < count
      and is_recorded(ledger.entries, link)
      and is_unwashed(ledger.entries, thing, link.entry, count)
      and carried(ledger.entries[..link.entry], link.from).has(trace)
  }

  // A touch that changed nothing is never blamed.
  claim if result is some(link) { not carried(ledger.entries[..link.entry], thing).has(trace) }

  for i in reverse 0..count {
    entry = ledger.entries[i]
    if entry.event is :touch(touch) and (touch.first == thing or touch.second == thing) {
      (from, had) = if touch.first == thing {
        (touch.second, touch.on_first)
      } else {
        (touch.first, touch.on_second)
      }

      if not had.has(trace) {
        return Link { entry: i, time: entry.time, actor: touch.actor, from, to: thing }
      }
    }
  }

  none
}
