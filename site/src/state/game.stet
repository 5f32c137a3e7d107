// The night that's being played, and its clock.
import ../rules/cases { Case }
import ../rules/clock { second }
import ../rules/coach { Advice }
import ../rules/moves { Move, Spot }
import ../rules/nights { Night }
import ../rules/service { Service, Verdict }
import ../words
import ./dice { Dice }
import ./records
import ./sound { Cue }

pub type Screen = title | kitchen | report
pub type Tone = plain | good | bad
pub data Remark { text: Text, tone: Tone }

pub var screen = Screen.title
pub var is_paused = false
pub var service = Service(:training, 0)
pub var remark: Remark? = none
var cases_read = 0

// The clock stops while the inspector shows a case.
pub live open_case: Case? = @service.files.get(@cases_read)?.case
pub live is_running = @screen == :kitchen and not @is_paused and @open_case is none

pub live gaze = @service.gaze()

pub live reached_for: Spot? = if @service.apprentice.activity is :warning(deed) {
  deed.target()
} else {
  none
}

pub live advice: Advice? = if @service.night.has_lamp() {
  coach.advise(@service.kitchen, @gaze)
} else {
  none
}

// Whenever the page is left, a night that was played to its end has been counted.
tested claim if @service.is_over() {
  tally = @service.tally()
  records.best(@service.night) is some(best)
    and (best.score, best.fed) >= (tally.score(), tally.enjoyed)
}

pub fn start(night: Night) {
  @service = Service(night, Dice.seed())
  @cases_read = 0
  @remark = none
  @is_paused = false
  @screen = :kitchen
}

pub fn pause() {
  if @is_running { @is_paused = true }
}

pub fn resume() { @is_paused = false }
pub fn leave() { @screen = :title }

pub fn close_case() {
  if @open_case is not none { @cases_read += 1 }
}

task keep_time {
  run while @is_running

  while not @service.is_over() {
    await sleep(1s / second)
    if Window.is_visible() { tick() } else { pause() }
  }

  // Without this wait, a double click on the last Serve could land on a button in the report.
  await sleep(1500ms)
  @screen = :report
}

task keep_result {
  run while @service.is_over()

  records.submit(@service.night, @service.tally())
}

fn tick() {
  settled = @service.outcomes.size
  orders = @service.kitchen.orders_taken
  failed_swabs = @service.tally().failed_swabs
  was_idle = @service.gaze() == :idle
  @service.tick()
  if @service.kitchen.orders_taken > orders { sound.play(:printer) }
  if was_idle and @service.gaze() != :idle { sound.play(:footsteps) }
  if @service.tally().failed_swabs > failed_swabs { sound.play(:trouble) }
  if @service.outcomes.get(settled) is some(outcome) {
    react_to(outcome.ticket.number, outcome.verdict)
  }
}

pub fn drag(from: Spot, to: Spot) {
  move = @service.drag(from, to) catch refusal {
    announce(words.refusal_text(refusal), :plain)
    return
  }

  sound.play(cue_for(move))
  if @remark?.tone == :plain { @remark = none }
}

fn cue_for(move: Move) -> Cue {
  match move {
    :put(_, _) | :discard(_) | :replace_plate(_) => :thud
    :work(_, _, _) => :chop
    :plate(_, _, _) => :clink
    :wash(_) => :splash
  }
}

pub fn serve(number: Int) {
  if @service.serve(number) is some(verdict) { react_to(number, verdict) }
}

fn react_to(number: Int, verdict: Verdict) {
  sound.play(if verdict == :enjoyed { :bell } else { :trouble })
  announce(words.verdict_text(number, verdict), if verdict == :enjoyed { :good } else { :bad })
}

action announce(text: Text, tone: Tone) {
  restart if running

  @remark = Remark { text, tone }
  await sleep(3s)
  @remark = none
}
