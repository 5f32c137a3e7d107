// The nights that can be played.
import ./clock { second }
import ./menu { Order }
import ./traces { Traces }

// Orders come in for `length`, at least one in each `order_gap`, and a guest waits for `patience`.
pub table Night | label: Str | length: Int  | order_gap: Int | patience: Int | allergy_percent: Int {
  training      | "Training" | 120 * second | 45 * second    | 120 * second  | 50
  tuesday       | "Tuesday"  | 150 * second | 22 * second    | 65 * second   | 35
  friday        | "Friday"   | 180 * second | 15 * second    | 55 * second   | 50
  saturday      | "Saturday" | 180 * second | 11 * second    | 44 * second   | 65
  sunday        | "Sunday"   | 180 * second | 15 * second    | 55 * second   | 50
}

// In training, a lamp shows the traces. On any other night the cook has to remember them.
pub fn Night.has_lamp(self) -> Bool { self == :training }

pub fn Night.has_apprentice(self) -> Bool { self == :sunday }

pub fn Night.opening_orders(self) -> List<Order> {
  match self {
    // This is the game's trap: both dishes need the spoon, and only one may have egg.
    :training => [
      Order { dish: :scramble_on_toast },
      Order { dish: :avocado_toast, forbids: Traces { egg: true } },
    ]
    :sunday => [Order { dish: :bruschetta, forbids: Traces { nuts: true } }]
    else => []
  }
}
