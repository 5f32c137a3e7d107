// The apprentice's turns. He idles, warns of a deed, and then does it if he still can.
import random { Rng }
import ./clock { second }
import ./deeds { Deed, random_deed }
import ./effects { does_deed }
import ./kitchen { Kitchen }

pub const warning_time = 3 * second
const turn_time = 5 * second + warning_time

const opening_deeds: List<Deed> = [
  :raid(:nuts), :borrow(:knife), :taste(:oak_board), :straighten(1),
]

// What came of a warning is remembered until the next one is due.
pub type Activity = idle | warning(Deed) | did(Deed) | missed(Deed)

pub type Apprentice {
  pub readonly activity: Activity = :idle,
  pub readonly ticks_left: Int = turn_time,
  turns_taken: Int = 0,
  rng: Rng,
}
  claim 0 < @ticks_left <= if @activity is :warning(_) { 3 * second } else { 8 * second }

pub fn Apprentice.new(take rng: Rng) -> Apprentice { Apprentice { rng } }

// What one tick of his turn must make of him and of the kitchen, stated apart from the code.
pub spec fn Apprentice.has_gone_on(self, was: Apprentice, before: Kitchen, after: Kitchen) -> Bool {
  if was.ticks_left > 1 {
    return @ticks_left == was.ticks_left - 1
      and identical(after, before)
      and if @ticks_left == 3 * second {
        @activity == :idle or (@activity is :warning(deed) and deed.is_possible(before))
      } else {
        @activity == was.activity
      }
  }

  @ticks_left == 8 * second and match was.activity {
    :warning(deed) if deed.is_possible(before) =>
      @activity == :did(deed) and does_deed(before, after, deed)
    :warning(deed) => @activity == :missed(deed) and identical(after, before)
    else => @activity == was.activity and identical(after, before)
  }
}

// What the cook can count on in any tick, whether or not his turn stands still.
pub spec fn Apprentice.has_kept_to_warning(
  self,
  was: Apprentice,
  before: Kitchen,
  after: Kitchen,
) -> Bool {
  // Nothing is touched behind the cook's back, but for what a warning named, as it runs out.
  is_as_warned = every i in before.ledger.entries.size..after.ledger.entries.size {
    if after.ledger.entries[i].event is :touch(touch) {
      was.activity is :warning(deed)
        and was.ticks_left == 1
        and touch.actor == :apprentice
        and deed.names(before, touch.first)
        and deed.names(before, touch.second)
    }
  }

  // A warning starts with three full seconds, and can't lose more than a tick at a time.
  is_unhurried = if @activity is :warning(_) {
    if @activity == was.activity {
      @ticks_left >= was.ticks_left - 1
    } else {
      @ticks_left == 3 * second
    }
  }

  is_as_warned and is_unhurried
}

// Takes his turn one tick further.
pub fn Apprentice.go_on(edit self, edit kitchen: Kitchen) {
  claim @has_gone_on(old self, old kitchen, kitchen)

  @ticks_left -= 1
  if @ticks_left == warning_time {
    deed = opening_deeds.get(@turns_taken) else random_deed(edit @rng, kitchen)
    @activity = if deed.is_possible(kitchen) { :warning(deed) } else { :idle }
  }

  if @ticks_left > 0 { return }
  if @activity is :warning(deed) {
    @activity = if kitchen.meddle(deed) { :did(deed) } else { :missed(deed) }
  }

  @ticks_left = turn_time
  @turns_taken += 1
}
