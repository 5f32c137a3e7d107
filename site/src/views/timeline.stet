// The whole night under the inspector's lamp: what each tool carried, and for how long.
import page
import ../art/scenes { ThingArt }
import ../art/tools { PlateArt }
import ../rules/clock { clock_text, second }
import ../rules/history { Lane, SymbolKind }
import ../rules/moves { home_of }
import ../rules/service { Service }
import ../rules/traces { Trace }
import ../words

const axis_step = 30 * second

// A numbered mark's measures, in pixels. The padding is for both sides together.
const digit_width = 8
const mark_padding = 8
const mark_gap = 2

// With room for two digits, a mark is as wide as timeline.css makes it high, and so is round.
const least_digits = 2

// All marks are as wide as the last case's number needs.
fn mark_width(last_number: Int) -> Int {
  mark_padding + digit_width * max("{last_number}".size, least_digits)
}

// Marks are stacked by their times, so their width has to be turned into time. This is how many
// ticks a mark and its gap cover, on a track that shows `length` ticks in `track_width` pixels.
fn mark_spacing(width: Int, length: Int, track_width: Int) -> Int {
  (length * (width + mark_gap)).ceil_div(track_width)
}

table legend_label(kind: SymbolKind) -> Str {
  :touch            => "touched"
  :apprentice_touch => "touched by the apprentice"
  :wash             => "washed"
  :clean_swab       => "clean swab"
  :fed              => "guest fed"
  :walked_out       => "walked out"
}

fn percent(time: Int, length: Int) -> F64 { 100.0 * F64(time) / F64(max(length, 1)) }

pub view Timeline(service: Service, on.choose_case: Int) {
  var track_width = 800
  live length = service.now()
  live lanes = history.lanes(service)
  live width = mark_width(service.files.size)
  live spacing = mark_spacing(@width, @length, @track_width)

  // The axis is as wide as each lane's track. Until it has been measured, that's a guess.
  task measure {
    await page.watch_rect(".axis", box => {
      if box?.width.to_int() is some(width) and width > 0 { @track_width = width }
    })
  }

  <section style.--mark-width="{@width}px">
    <h2>"The night under the lamp"</h2>
    <Legend has_apprentice={service.kitchen.has_apprentice}/>
    for i, lane in @lanes key i {
      <LaneRow
        lane={lane}
        length={@length}
        spacing={@spacing}
        on.choose_case={on.choose_case(value)}
      />
    }
    <div class="axis">
      for step in 0..=@length / axis_step {
        <span style.left="{percent(step * axis_step, @length)}%">
          {clock_text(step * axis_step)}
        </span>
      }
    </div>
  </section>
}

view Legend(has_apprentice: Bool) {
  <p class="legend">
    for trace in Trace.all { <b class="trace trace-{trace.name}">{trace.label}</b> }
    for kind in SymbolKind.all {
      if kind == :apprentice_touch and not has_apprentice { continue }
      <LegendEntry label={legend_label(kind)}><SymbolArt kind={kind}/></LegendEntry>
    }
    <LegendEntry label="case"><circle fill="#d6341f" stroke="#fff" r="7"/></LegendEntry>
  </p>
}

view LegendEntry(label: Str, children: view()) {
  <span><svg viewBox="-8 -8 16 16" aria-hidden="true">children()</svg>{label}</span>
}

fn lane_id(lane: Lane) -> HtmlName {
  match lane.item {
    some(:tool(tool)) => "lane-{tool.name}"
    some(:hands) => "lane-hands"
    none => "lane-plates"
  }
}

view LaneRow(lane: Lane, length: Int, spacing: Int, on.choose_case: Int) {
  live marks = history.stack(lane.marks, spacing)

  <div class="lane" id={lane_id(lane)}>
    <span class="name">
      <svg class="art" viewBox="-60 -60 120 120" aria-hidden="true">
        if lane.item is some(item) { <ThingArt thing={item.thing()}/> } else { <PlateArt/> }
      </svg>
      {words.capitalized(lane.item.map(item => words.spot_name(home_of(item))) else "plates")}
    </span>
    <div class="track" style.--last-tier={@marks.map(stacked => stacked.tier).max() else 0}>
      <svg>
        for i, stain in lane.stains key i {
          <rect
            class="stain trace-{stain.trace.name}"
            x="{percent(stain.start, length)}%"
            y={6 + 7 * Int(stain.trace)}
            width="{percent(stain.end - stain.start, length)}%"
            height="6"
            rx="3"
            role="img"
            aria-label="{stain.trace.label} from {clock_text(stain.start)} to {clock_text(stain.end)}"
          />
        }
        for i, symbol in lane.symbols key i {
          <svg x="{percent(symbol.time, length)}%" y="16"><SymbolArt kind={symbol.kind}/></svg>
        }
      </svg>
      for i, stacked in @marks key i {
        index = stacked.mark.case_index
        <button
          class="plain"
          aria-label="Show case {index + 1}"
          style.left="{percent(stacked.mark.time, length)}%"
          style.--tier={stacked.tier}
          on.click={on.choose_case(index)}
        >
          {index + 1}
        </button>
      }
    </div>
  </div>
}

view SymbolArt(kind: SymbolKind) {
  match kind {
    :touch => <path stroke="#fff9" stroke-width="1.5" d="M0-8v16"/>
    :apprentice_touch => <path class="his-touch" fill="#fff" d="M-4-4h8l-4 8z"/>
    :wash => <circle fill="#221848" stroke="#fff" stroke-width="2" r="5.5"/>
    :clean_swab => <path fill="#8ff0a4" d="M0-7l7 7-7 7-7-7z"/>
    :fed => <path fill="none" stroke="#8ff0a4" stroke-width="3" d="M-6 0l4 5 8-10"/>
    :walked_out => <path stroke="#ffa08f" stroke-width="3" d="M-5-5l10 10M5-5l-10 10"/>
  }
}
