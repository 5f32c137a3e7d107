// The record of every touch and wash. Nothing else in the game stores what a thing carries, so a
// trace has no way to move but through an entry here.
import ./things { Thing, Washable }
import ./traces { Traces }

pub type Actor = cook | apprentice

// A touch notes what each side brought to it, so that no question has to replay the whole night.
pub data Touch { actor: Actor, first: Thing, second: Thing, on_first: Traces, on_second: Traces }
pub type Event = touch(Touch) | wash(Washable)
pub data Entry { time: Int, event: Event }

pub fn Event.involves(self, item: Washable) -> Bool {
  match self {
    :touch(touch) => touch.first == item.thing() or touch.second == item.thing()
    :wash(washed) => washed == item
  }
}

pub spec fn Entry.is_touch(self, time: Int, actor: Actor, first: Thing, second: Thing) -> Bool {
  @time == time
    and @event is :touch(touch)
    and touch.actor == actor
    and touch.first == first
    and touch.second == second
}

pub spec fn Entry.is_made_by(self, actor: Actor) -> Bool {
  @event is :touch(touch) and touch.actor == actor
}

// The brief's rule, stated slowly: what a thing carries after these entries. It ignores the notes
// on a touch, and works everything out from who touched whom.
pub spec fn carried(entries: [Entry], thing: Thing) -> Traces {
  latest = entries.last() else return thing.own_traces()
  earlier = entries[..entries.size - 1]
  match latest.event {
    :touch(touch) if thing == touch.first or thing == touch.second =>
      carried(earlier, touch.first).union(carried(earlier, touch.second))
    :wash(item) if thing == item.thing() => Traces {}
    else => carried(earlier, thing)
  }
}

// Whether no touch names a food or a plate that's newer than this id.
pub spec fn knows_none_after(entries: [Entry], last_id: Int) -> Bool {
  every entry in entries {
    if entry.event is :touch(touch) {
      not touch.first.is_newer_than(last_id) and not touch.second.is_newer_than(last_id)
    }
  }
}

pub proof fn new_things_are_untouched(entries: [Entry], last_id: Int, thing: Thing) {
  require knows_none_after(entries, last_id) and thing.is_newer_than(last_id)

  about knows_none_after(entries, last_id), carried(entries, thing)
  claim carried(entries, thing) == thing.own_traces()

  if entries.size > 0 {
    new_things_are_untouched(entries[..entries.size - 1], last_id, thing)
  }
}

pub type Ledger { pub readonly entries: List<Entry> = [], pub readonly now: Int = 0 }
  // The notes on every touch are true.
  claim every i, entry in @entries {
    if entry.event is :touch(touch) {
      touch.on_first == carried(@entries[..i], touch.first)
        and touch.on_second == carried(@entries[..i], touch.second)
    }
  }
  // The entries are in time order, and none is in the future.
  claim every later in 0..@entries.size {
    every earlier in 0..later { @entries[earlier].time <= @entries[later].time }
  }
  claim every entry in @entries { entry.time <= @now }
  claim every method { @continues(old self) }

// The past is as it was: no entry is changed or removed, and no new one is backdated.
pub spec fn Ledger.continues(self, earlier: Ledger) -> Bool {
  earlier.entries.is_prefix_of(@entries)
    and earlier.now <= @now
    and every i in earlier.entries.size..@entries.size { @entries[i].time >= earlier.now }
}

pub fn Ledger.new() -> Ledger {
  claim result.entries.is_empty() and result.now == 0

  Ledger {}
}

// The ledger keeps the kitchen's clock, so that an entry can't be backdated.
pub fn Ledger.tick(edit self) {
  claim @entries == old @entries and @now == old @now + 1

  @now += 1
}

// What a thing carried when the ledger had only `count` entries.
pub fn Ledger.traces_after(self, count: Int, thing: Thing) -> Traces {
  require 0 <= count <= @entries.size
  claim result == carried(@entries[..count], thing)

  for i in reverse 0..count {
    match @entries[i].event {
      :touch(touch) => if touch.first == thing or touch.second == thing {
        return touch.on_first.union(touch.on_second)
      }
      :wash(item) => if thing == item.thing() { return Traces {} }
    }
  }

  thing.own_traces()
}

pub fn Ledger.traces_on(self, thing: Thing) -> Traces {
  claim result == carried(@entries, thing)

  @traces_after(@entries.size, thing)
}

// Whether anything has touched this since it was last washed.
pub fn Ledger.is_used(self, item: Washable) -> Bool {
  // The page calls what's unused clean, and the cook trusts that.
  claim result or carried(@entries, item.thing()) == Traces {}

  @entries.last_where(entry => entry.event.involves(item))?.event is some(:touch(_))
}

pub fn Ledger.touch(edit self, first: Thing, second: Thing, actor: Actor = :cook) {
  // Both things end up with all that either had, and nothing else changes.
  spec shared = carried(old @entries, first).union(carried(old @entries, second))
  claim carried(@entries, first) == shared and carried(@entries, second) == shared
  claim every other: Thing {
    other == first or other == second or carried(@entries, other) == carried(old @entries, other)
  }

  // One entry is added, which names these two and who did it, and has the present time.
  claim @entries.size == old @entries.size + 1 and @entries[..@entries.size - 1] == old @entries
  claim @now == old @now and @entries[@entries.size - 1].is_touch(@now, actor, first, second)

  touch = Touch { actor, first, second, on_first: @traces_on(first), on_second: @traces_on(second) }
  @entries.push(Entry { time: @now, event: :touch(touch) })
}

pub fn Ledger.wash(edit self, item: Washable) {
  // The item ends up clean, and nothing else changes.
  claim carried(@entries, item.thing()) == Traces {}
  claim every other: Thing {
    other == item.thing() or carried(@entries, other) == carried(old @entries, other)
  }

  // One entry is added, which names this item and has the present time.
  claim @entries.size == old @entries.size + 1 and @entries[..@entries.size - 1] == old @entries
  claim @now == old @now and @entries.last() == Entry { time: @now, event: :wash(item) }

  @entries.push(Entry { time: @now, event: :wash(item) })
}
