// The whole night under the inspector's lamp: what each tool carried, and for how long.
import ../art/scenes { ThingArt }
import ../art/tools { PlateArt }
import ../rules/clock { clock_text, second }
import ../rules/history { Lane, MarkKind }
import ../rules/moves { home_of }
import ../rules/service { Service }
import ../rules/traces { Trace }
import ../words

const axis_step = 30 * second

const legend: List<(MarkKind, Text)> = [
  (:touch, "touched"),
  (:apprentice_touch, "touched by the apprentice"),
  (:wash, "washed"),
  (:clean_swab, "clean swab"),
  (:fed, "guest fed"),
  (:walked_out, "walked out"),
  (:case(0), "case"),
]

fn percent(time: Int, length: Int) -> F64 { 100.0 * F64(time) / F64(max(length, 1)) }

pub view Timeline(service: Service, on.choose_case: Int) {
  live length = service.now()

  <section>
    <h2>"The night under the lamp"</h2>
    <p class="legend">
      for trace in Trace.all { <b class="trace trace-{trace.name}">{trace.label}</b> }
      for (kind, label) in legend key label {
        if kind == :apprentice_touch and not service.kitchen.has_apprentice { continue }
        <span>
          <svg viewBox="-8 -8 16 16" aria-hidden="true"><Symbol kind={kind}/></svg>{label}
        </span>
      }
    </p>
    for i, lane in history.lanes(service) key i {
      <LaneRow lane={lane} length={@length} on.choose_case={on.choose_case(value)}/>
    }
    <div class="axis">
      for step in 0..=@length / axis_step {
        <span style.left="{percent(step * axis_step, @length)}%">
          {clock_text(step * axis_step)}
        </span>
      }
    </div>
  </section>
}

fn lane_id(lane: Lane) -> HtmlName {
  match lane.item {
    some(:tool(tool)) => "lane-{tool.name}"
    some(:hands) => "lane-hands"
    none => "lane-plates"
  }
}

view LaneRow(lane: Lane, length: Int, on.choose_case: Int) {
  <div class="lane" id={lane_id(lane)}>
    <span class="name">
      <svg class="art" viewBox="-60 -60 120 120" aria-hidden="true">
        if lane.item is some(item) { <ThingArt thing={item.thing()}/> } else { <PlateArt/> }
      </svg>
      {words.capitalized(lane.item.map(item => words.spot_name(home_of(item))) else "plates")}
    </span>
    <div class="track">
      <svg>
        for i, stain in lane.stains key i {
          <rect
            class="stain trace-{stain.trace.name}"
            x="{percent(stain.start, length)}%"
            y={6 + 7 * Int(stain.trace)}
            width="{percent(stain.end - stain.start, length)}%"
            height="6"
            rx="3"
            role="img"
            aria-label="{stain.trace.label} from {clock_text(stain.start)} to {clock_text(stain.end)}"
          />
        }
        for i, mark in lane.marks key i {
          <svg x="{percent(mark.time, length)}%" y="16"><Symbol kind={mark.kind}/></svg>
        }
      </svg>
      for i, mark in lane.marks key i {
        if mark.kind is :case(index) {
          <button
            class="plain"
            aria-label="Show case {index + 1}"
            style.left="{percent(mark.time, length)}%"
            on.click={on.choose_case(index)}
          >
            {index + 1}
          </button>
        }
      }
    </div>
  </div>
}

view Symbol(kind: MarkKind) {
  match kind {
    :touch => <path stroke="#fff9" stroke-width="1.5" d="M0-8v16"/>
    :apprentice_touch => <path class="his-touch" fill="#fff" d="M-4-4h8l-4 8z"/>
    :wash => <circle fill="#221848" stroke="#fff" stroke-width="2" r="5.5"/>
    :clean_swab => <path fill="#8ff0a4" d="M0-7l7 7-7 7-7-7z"/>
    :fed => <path fill="none" stroke="#8ff0a4" stroke-width="3" d="M-6 0l4 5 8-10"/>
    :walked_out => <path stroke="#ffa08f" stroke-width="3" d="M-5-5l10 10M5-5l-10 10"/>
    :case(_) => <circle fill="#d6341f" stroke="#fff" r="7"/>
  }
}
