// The first screen, where a night is chosen.
import ../art/portrait { Portrait }
import ../rules/cases { Chain }
import ../rules/clock { second }
import ../rules/grade { grade_for }
import ../rules/ledger { Ledger }
import ../rules/nights { Night }
import ../rules/things { Thing }
import ../rules/trail
import ../state/game
import ../state/records
import ./case_file { Evidence }
import ./help { HowToPlay }

table pitch(night: Night) -> Str {
  :training => "Start here. A lamp shows the traces, and the chef talks you through it."
  :tuesday  => "A quiet night, with the lamp off. Can you remember what touched what?"
  :friday   => "More orders, more allergies, and less time at the sink."
  :saturday => "A full house. There is still only one spoon."
  :sunday   => "Friday's crowd, and an apprentice who can't keep his hands to himself."
}

// Even the chain on the poster is followed through a ledger.
fn sample_chain() -> Chain {
  things: List<Thing> = [
    :food(:nuts, 1), :tool(:oak_board), :food(:potato, 2), :tool(:spoon), :food(:tomato, 3),
    :plate(4),
  ]
  var ledger = Ledger()
  for i in 1..things.size {
    for _ in 0..13 * second { ledger.tick() }
    ledger.touch(things[i - 1], things[i])
  }

  if not ledger.traces_on(:plate(4)).has(:nuts) { panic("the nuts reach the plate") }
  Chain { trace: :nuts, links: trail.follow(ledger, ledger.entries.size, :plate(4), :nuts) }
}

pub view Title() {
  poster = sample_chain()

  <main>
    <header>
      <div>
        <h1>"Who Touched " <em>"the Spoon"</em></h1>
        <p>"Rush out dinners. Every touch leaves a trace, and the inspector can follow it back."</p>
      </div>
      <div class="inspector"><Portrait/></div>
    </header>
    <div class="poster"><Evidence chain={poster} among={[poster]}/></div>
    <nav aria-label="Nights">
      for night in Night.all {
        <button
          class="plain night night-{night.name}"
          aria-label="Play {night.label}"
          on.click={game.start(night)}
        >
          <b>{night.label}</b>
          <span>{pitch(night)}</span>
          if records.best(night) is some(best) {
            earned = grade_for(best.score)
            <span class="best grade-{earned.name}">
              <b>{earned.letter}</b>" Best: {best.score}, with {best.fed} fed"
            </span>
          }
          <span class="go">"Open the kitchen →"</span>
        </button>
      }
    </nav>
    <div class="how"><HowToPlay/></div>
  </main>
}
