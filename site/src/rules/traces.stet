// The three things that travel unseen, and sets of them.

pub table Trace | label: Str {
  nuts          | "nuts"
  fish          | "fish"
  egg           | "raw egg"
}

pub data Traces { nuts: Bool = false, fish: Bool = false, egg: Bool = false }

pub fn Traces.only(trace: Trace) -> Traces {
  claim every other: Trace { result.has(other) == (other == trace) }

  Traces { nuts: trace == :nuts, fish: trace == :fish, egg: trace == :egg }
}

pub fn Traces.has(self, trace: Trace) -> Bool {
  match trace {
    :nuts => @nuts
    :fish => @fish
    :egg => @egg
  }
}

pub fn Traces.union(self, other: Traces) -> Traces {
  claim every trace: Trace { result.has(trace) == (@has(trace) or other.has(trace)) }

  Traces { nuts: @nuts or other.nuts, fish: @fish or other.fish, egg: @egg or other.egg }
}

pub fn Traces.intersection(self, other: Traces) -> Traces {
  claim every trace: Trace { result.has(trace) == (@has(trace) and other.has(trace)) }

  Traces { nuts: @nuts and other.nuts, fish: @fish and other.fish, egg: @egg and other.egg }
}

pub fn Traces.complement(self) -> Traces {
  claim every trace: Trace { result.has(trace) != @has(trace) }

  Traces { nuts: not @nuts, fish: not @fish, egg: not @egg }
}

pub fn Traces.overlaps(self, other: Traces) -> Bool {
  claim result == any trace: Trace { @has(trace) and other.has(trace) }

  (@nuts and other.nuts) or (@fish and other.fish) or (@egg and other.egg)
}

pub fn Traces.list(self) -> List<Trace> {
  // A ticket prints this list, so none may be left off it.
  claim every trace: Trace { result.has(trace) == @has(trace) }

  Trace.all.filter(trace => @has(trace))
}

expect Traces { egg: true, nuts: true }.list() == [:nuts, :egg]
