// A finished night, sorted into one lane for each tool and one for the plates.
import ./ledger { Ledger }
import ./moves { Spot }
import ./service { Service }
import ./things { Tool }
import ./traces { Trace }

// A stretch of time for which a tool carried a trace.
pub data Stain { trace: Trace, start: Int, end: Int }

pub type MarkKind = touch | wash | clean_swab | fed | walked_out | case(index: Int)
pub data Mark { time: Int, kind: MarkKind }

// The plates' lane has no tool.
pub data Lane { tool: Tool?, stains: List<Stain> = [], marks: List<Mark> = [] }

pub fn lanes(service: Service) -> List<Lane> {
  var all: List<Lane> = [
    Lane { tool: none, marks: guest_marks(service) + inspection_marks(service, none) },
  ]
  ledger = service.kitchen.ledger
  for tool in Tool.all {
    stains = Trace.all.flat_map(trace => stains_of(ledger, tool, trace))
    all.push(Lane {
      tool,
      stains,
      marks: handling_marks(ledger, tool) + inspection_marks(service, tool),
    })
  }

  all
}

fn stains_of(ledger: Ledger, tool: Tool, trace: Trace) -> List<Stain> {
  var stains = List<Stain>()
  var since: Int? = none
  for i, entry in ledger.entries {
    if ledger.traces_after(i + 1, :tool(tool)).has(trace) {
      since = since else entry.time
    } else if since.take() is some(start) {
      stains.push(Stain { trace, start, end: entry.time })
    }
  }

  if since is some(start) { stains.push(Stain { trace, start, end: ledger.now }) }
  stains
}

fn handling_marks(ledger: Ledger, tool: Tool) -> List<Mark> {
  ledger.entries.filter(entry => entry.event.involves(:tool(tool))).map(entry => Mark {
    time: entry.time,
    kind: if entry.event is :wash(_) { :wash } else { :touch },
  })
}

fn guest_marks(service: Service) -> List<Mark> {
  service.outcomes.filter_map(outcome => match outcome.verdict {
    :enjoyed => some(Mark { time: outcome.time, kind: :fed })
    :walked_out => some(Mark { time: outcome.time, kind: :walked_out })
    :returned => none  // Its case is marked instead.
  })
}

fn inspection_marks(service: Service, lane: Tool?) -> List<Mark> {
  var marks = List<Mark>()
  for swab in service.inspector.swabs {
    if swab.is_clean and lane_of(swab.spot) == lane {
      marks.push(Mark { time: swab.time, kind: :clean_swab })
    }
  }

  for index, case in service.cases {
    home = if case.cause is :swab(spot) { lane_of(spot) } else { none }
    if home == lane { marks.push(Mark { time: case.time, kind: :case(index) }) }
  }

  marks
}

fn lane_of(spot: Spot) -> Tool? {
  if spot is :tool(tool) { tool } else { none }
}
