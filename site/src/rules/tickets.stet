// An order on the rail, and the plate that's being filled for it.
import ./ledger { Ledger, carried }
import ./menu { Order, Part }
import ./things { Thing }
import ./traces { Trace, Traces }

pub data Ticket {
  key number: Int,
  // A ticket stays on its hook, so that a plate never moves while the cook is aiming for it.
  hook: Int,
  order: Order,
  arrived_at: Int,
  leaves_at: Int,
  plate_id: Int,
  plated: List<Part> = [],
}

pub fn Ticket.plate(self) -> Thing { :plate(@plate_id) }

pub fn Ticket.needs(self, part: Part) -> Bool {
  claim result == ((part == @order.dish.main or part == @order.dish.side) and not @plated.has(part))

  @order.dish.parts().has(part) and not @plated.has(part)
}

pub fn Ticket.is_complete(self) -> Bool {
  claim result == every part: Part { not @needs(part) }

  @plated.has(@order.dish.main) and @plated.has(@order.dish.side)
}

pub fn Ticket.is_refused(self, ledger: Ledger) -> Bool {
  claim result == any trace: Trace {
    @order.forbids.has(trace) and carried(ledger.entries, :plate(@plate_id)).has(trace)
  }

  ledger.traces_on(@plate()).overlaps(@order.forbids)
}

test "a plate is refused for a forbidden trace, and not for any other" {
  order = Order { dish: :bruschetta, forbids: Traces { nuts: true } }
  ticket = Ticket { number: 1, hook: 0, order, arrived_at: 0, leaves_at: 9, plate_id: 7 }
  var ledger = Ledger()
  ledger.touch(:food(:fish, 1), :plate(7))
  ledger.touch(:food(:nuts, 2), :plate(1))
  expect not ticket.is_refused(ledger)
  ledger.touch(:food(:nuts, 3), :plate(7))
  expect ticket.is_refused(ledger)
}
