// The inspector's report at the end of a night.
import widgets/tabs
import ../art/portrait { Portrait }
import ../rules/clock { clock_text }
import ../rules/grade { Grade, Tally, returned_penalty, swab_penalty }
import ../rules/nights { Night }
import ../state/game
import ./case_file { CaseFile }
import ./timeline { Timeline }

table parting_words(grade: Grade) -> Str {
  :a => "I would eat here. I don't say that often."
  :b => "Respectable. I shall be back, of course."
  :c => "I have seen worse. Not this week, but I have."
  :d => "I'm going to need a second notebook."
  :f => "Step away from the spoon."
}

pub view Report() {
  live night = game.service.night
  live tally = game.service.tally()
  live earned = @tally.grade()

  <main>
    <header>
      <div class="placard grade-{@earned.name}">
        <span>"Kitchen grade"</span>
        <b id="grade">{@earned.letter}</b>
        <small id="next-grade">{next_grade_text(@earned)}</small>
      </div>
      <div class="summary">
        <h1 tabindex="-1" autofocus>"{@night.label}: the report"</h1>
        <Score tally={@tally}/>
        <div class="row">
          <button class="primary" on.click={game.start(@night)}>"Play again"</button>
          if Night.all.get(Int(@night) + 1) is some(next) {
            <button on.click={game.start(next)}>"On to {next.label}"</button>
          }
          <button on.click={game.leave()}>"All nights"</button>
        </div>
      </div>
      <figure>
        <blockquote>{parting_words(@earned)}</blockquote>
        <div><Portrait is_cross={@earned is not :a | :b}/></div>
      </figure>
    </header>
    <ChartAndCases/>
  </main>
}

fn next_grade_text(earned: Grade) -> Text {
  better = Grade.all.get(Int(earned) - 1) else return "The top grade"
  "{better.letter} starts at {better.least_score}"
}

view Score(tally: Tally) {
  <dl id="score">
    <div>
      <dt>"Fed {tally.enjoyed} of {tally.guests().with_noun("guest", "guests")}"</dt>
      <dd>{tally.percent_fed()}</dd>
    </div>
    <div>
      <dt>{tally.returned.with_noun("returned plate", "returned plates")}</dt>
      <dd>{deduction(returned_penalty * tally.returned)}</dd>
    </div>
    <div>
      <dt>{tally.failed_swabs.with_noun("failed swab", "failed swabs")}</dt>
      <dd>{deduction(swab_penalty * tally.failed_swabs)}</dd>
    </div>
    <div><dt>"Score, from 0 to 100"</dt><dd>{tally.score()}</dd></div>
  </dl>
  if tally.balance() < 0 { <p class="floor">"A score can't fall below 0."</p> }
}

fn deduction(points: Int) -> Text {
  if points == 0 { "0" } else { "−{points}" }
}

const tab_keys: List<Text> = ["ArrowLeft", "ArrowRight", "Home", "End", "Enter", " "]

// A case is chosen by its mark on the chart or by its tab, and every choice goes through `choose`.
view ChartAndCases() {
  var chosen = 0
  live files = game.service.files

  // The top of the case's file and its tab come into view. Each scroll goes only as far as it must,
  // and the tab is last so that nothing pushes it out again.
  fn choose(index: Int) {
    @chosen = index
    case_file.bring_top_into_view()
    Window.scroll_into_view("case-tab-{index}")
  }

  // The chart is above the files, so the page first goes down to show as much of them as fits.
  fn choose_from_chart(index: Int) {
    Window.scroll_into_view("case-files")
    choose(index)
  }

  <Timeline service={game.service} on.choose_case={choose_from_chart(value)}/>
  <section id="case-files">
    <h2>"Case files"</h2>
    if @files.get(@chosen) is some(file) {
      <tabs.Tabs
        id="cases"
        aria-label="Cases"
        items={List.filled_by(@files.size, i => i)}
        selected={@chosen}
        on.select={choose(value)}
        // Tabs says nothing when the selected tab is chosen again, and keeps its keydowns to
        // itself. So a key that does that is heard as it lifts.
        on.keyup={if tab_keys.has(event.key) { choose(@chosen) }}
      >
        view label(i) {
          <span
            id="case-tab-{i}"
            role="presentation"
            // It keeps its clicks too, so those are heard by the label, which fills the tab.
            on.click={if i == @chosen { choose(i) }}
          >
            "Case {i + 1}, {clock_text(@files[i].case.time)}"
          </span>
        }
      </tabs.Tabs>
      <tabs.Panel id="cases">
        <CaseFile key={@chosen} case={file.case} found_again={file.found_again}/>
      </tabs.Panel>
    } else {
      <p>"No plate came back, and no swab failed."</p>
    }
  </section>
}
