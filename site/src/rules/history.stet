// A finished night, sorted into lanes: the plates, each tool, and any apprentice's hands.
import ./ledger { Ledger }
import ./moves { Spot }
import ./service { Service }
import ./things { Tool, Washable }
import ./traces { Trace }

// A stretch of time for which something carried a trace.
pub data Stain { trace: Trace, start: Int, end: Int }

pub type SymbolKind = touch | apprentice_touch | wash | clean_swab | fed | walked_out

// Symbols are small, and may overlap.
pub data Symbol { time: Int, kind: SymbolKind }

// A mark bears a case's number, at a time when that case was opened or found again.
pub data Mark { time: Int, case_index: Int }

// The plates' lane has no item.
pub data Lane {
  item: Washable?,
  stains: List<Stain> = [],
  symbols: List<Symbol> = [],
  marks: List<Mark> = [],
}

pub fn lanes(service: Service) -> List<Lane> {
  var all: List<Lane> = [
    Lane {
      item: none,
      symbols: guest_symbols(service) + swab_symbols(service, none),
      marks: case_marks(service, none),
    },
  ]
  ledger = service.kitchen.ledger
  var items = Tool.all.map(tool => Washable.tool(tool))
  if service.kitchen.has_apprentice { items.push(:hands) }
  for item in items {
    all.push(Lane {
      item,
      stains: Trace.all.flat_map(trace => stains_of(ledger, item, trace)),
      symbols: handling_symbols(ledger, item) + swab_symbols(service, item),
      marks: case_marks(service, item),
    })
  }

  all
}

fn stains_of(ledger: Ledger, item: Washable, trace: Trace) -> List<Stain> {
  var stains = List<Stain>()
  var since: Int? = none
  for i, entry in ledger.entries {
    if ledger.traces_after(i + 1, item.thing()).has(trace) {
      since = since else entry.time
    } else if since.take() is some(start) {
      stains.push(Stain { trace, start, end: entry.time })
    }
  }

  if since is some(start) { stains.push(Stain { trace, start, end: ledger.now }) }
  stains
}

fn handling_symbols(ledger: Ledger, item: Washable) -> List<Symbol> {
  ledger.entries.filter(entry => entry.event.involves(item)).map(entry => Symbol {
    time: entry.time,
    kind: match entry.event {
      :touch(touch) => if touch.actor == :cook { :touch } else { :apprentice_touch }
      :wash(_) => :wash
    },
  })
}

fn guest_symbols(service: Service) -> List<Symbol> {
  service.outcomes.filter_map(outcome => match outcome.verdict {
    :enjoyed => some(Symbol { time: outcome.time, kind: :fed })
    :walked_out => some(Symbol { time: outcome.time, kind: :walked_out })
    :returned => none  // Its case is marked instead.
  })
}

fn swab_symbols(service: Service, lane: Washable?) -> List<Symbol> {
  passed = service.inspector.swabs.filter(swab => swab.is_clean and lane_of(swab.spot) == lane)
  passed.map(swab => Symbol { time: swab.time, kind: :clean_swab })
}

fn case_marks(service: Service, lane: Washable?) -> List<Mark> {
  var marks = List<Mark>()
  for case_index, file in service.files {
    home = if file.case.cause is :swab(spot) { lane_of(spot) } else { none }
    if home != lane { continue }
    for time in [file.case.time] + file.found_again { marks.push(Mark { time, case_index }) }
  }

  marks.sorted_by(mark => mark.time)
}

fn lane_of(spot: Spot) -> Washable? {
  match spot {
    :tool(tool) => Washable.tool(tool)
    :hands => Washable.hands
    else => none
  }
}

// A lane's tiers are counted from 0, at its top.
pub data Stacked { mark: Mark, tier: Int }

// Puts each mark in the first tier where it's at least `spacing` ticks from every other.
pub fn stack(marks: [Mark], spacing: Int) -> List<Stacked> {
  claim result.map(stacked => stacked.mark) == marks

  // No mark covers another.
  claim every later in 0..result.size {
    every earlier in 0..later {
      result[earlier].tier != result[later].tier
        or (result[later].mark.time - result[earlier].mark.time).abs() >= spacing
    }
  }

  var placed = List<Stacked>()
  for mark in marks {
    var tier = 0
    while placed.any(
      other => other.tier == tier and (mark.time - other.mark.time).abs() < spacing
    ) {
      tier += 1
    }

    placed.push(Stacked { mark, tier })
  }

  placed
}
