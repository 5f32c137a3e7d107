// The night that's being played, and its clock.
import ../rules/clock { second }
import ../rules/moves { Spot }
import ../rules/service { Service }
import ../words

pub type Tone = plain | good | bad
pub data Remark { text: Text, tone: Tone }

pub var service = Service(:training, 0)
pub var remark: Remark? = none

task keep_time {
  loop {
    await sleep(1s / second)
    @service.tick()
  }
}

pub fn drag(from: Spot, to: Spot) {
  _ = @service.drag(from, to) catch refusal {
    announce(words.refusal_text(refusal), :plain)
    return
  }

  if @remark?.tone == :plain { @remark = none }
}

action announce(text: Text, tone: Tone) {
  restart if running

  @remark = Remark { text, tone }
  await sleep(3s)
  @remark = none
}
