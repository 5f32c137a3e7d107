import ./grade { Tally }
import ./menu { Order }
import ./nights { Night }
import ./service { Service }

fn obey(night: Night, seed: Int, ticks_per_move: Int) -> Tally {
  var service = Service(night, seed)
  while not service.is_over() {
    match advise(service.kitchen, service.gaze()) {
      some(:drag(from, to)) => _ = service.drag(from, to)
      some(:serve(number)) => _ = service.serve(number)
      none => {}
    }

    for _ in 0..ticks_per_move { service.tick() }
  }

  service.tally()
}

test "a cook who obeys the chef has no plate returned and fails no swab, fast or slow" {
  tally = obey(Night.all[each(0..4)], each(1..=5), each(5, 10, 30))
  expect tally.returned == 0 and tally.failed_swabs == 0 and tally.enjoyed > 0
}

test "an A can be earned on every night" {
  expect obey(Night.all[each(0..Night.all.size)], 1, 6).grade() == :a
}

test "the chef doesn't wait while she eyes a fishy board that has a potato on it" {
  var kitchen = Kitchen()
  board = Spot.tool(:oak_board)
  _ = kitchen.drag(:crate(:fish), board)
  _ = kitchen.drag(board, :bin)
  _ = kitchen.drag(:crate(:potato), board)
  expect advise(kitchen, :eyeing(board)) == :drag(board, :bin)
  _ = kitchen.drag(board, :bin)
  expect advise(kitchen, :eyeing(board)) == :drag(board, :sink)
}

test "a plate that would fail its swab is served if it can be enjoyed, and otherwise binned" {
  is_allergic = each(false, true)
  var kitchen = Kitchen()
  kitchen.add_ticket(Order { dish: :ceviche, forbids: Traces { nuts: is_allergic } }, 600)
  (board, plate) = (Spot.tool(:oak_board), Spot.plate(1))
  _ = kitchen.drag(:crate(:nuts), board)
  _ = kitchen.drag(board, :bin)
  var advice = List<Advice?>()
  for crate in [Spot.crate(:fish), Spot.crate(:tomato)] {
    _ = kitchen.drag(crate, board)
    _ = kitchen.drag(:tool(:knife), board)
    _ = kitchen.drag(board, plate)
    advice.push(advise(kitchen, :eyeing(plate)))
  }

  expect advice[0] == :drag(plate, :bin)
  expect advice[1] == if is_allergic { Advice.drag(plate, :bin) } else { Advice.serve(1) }
}
