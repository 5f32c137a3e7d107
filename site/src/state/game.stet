// The night that's being played, and its clock.
import ../rules/clock { second }
import ../rules/moves { Spot }
import ../rules/service { Service, Verdict }
import ../words

pub type Tone = plain | good | bad
pub data Remark { text: Text, tone: Tone }

pub var service = Service(:training, 0)
pub var remark: Remark? = none

task keep_time {
  loop {
    await sleep(1s / second)
    tick()
  }
}

fn tick() {
  settled = @service.outcomes.size
  @service.tick()
  if @service.outcomes.get(settled) is some(outcome) {
    react_to(outcome.ticket.number, outcome.verdict)
  }
}

pub fn drag(from: Spot, to: Spot) {
  _ = @service.drag(from, to) catch refusal {
    announce(words.refusal_text(refusal), :plain)
    return
  }

  if @remark?.tone == :plain { @remark = none }
}

pub fn serve(number: Int) {
  if @service.serve(number) is some(verdict) { react_to(number, verdict) }
}

fn react_to(number: Int, verdict: Verdict) {
  announce(words.verdict_text(number, verdict), if verdict == :enjoyed { :good } else { :bad })
}

action announce(text: Text, tone: Tone) {
  restart if running

  @remark = Remark { text, tone }
  await sleep(3s)
  @remark = none
}
