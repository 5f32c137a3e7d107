import ./grade { Tally }
import ./nights { Night }
import ./service { Service }

fn obey(night: Night, seed: Int, ticks_per_move: Int) -> Tally {
  var service = Service(night, seed)
  while not service.is_over() {
    match advise(service.kitchen, service.gaze()) {
      some(:drag(from, to)) => _ = service.drag(from, to)
      some(:serve(number)) => _ = service.serve(number)
      none => {}
    }

    for _ in 0..ticks_per_move { service.tick() }
  }

  service.tally()
}

test "a cook who obeys the chef has no plate returned and fails no swab, fast or slow" {
  tally = obey(Night.all[each(0..4)], each(1..=5), each(5, 10, 30))
  expect tally.returned == 0 and tally.failed_swabs == 0 and tally.enjoyed > 0
}

test "an A can be earned on every night" { expect obey(Night.all[each(0..4)], 1, 6).grade() == :a }

test "the chef doesn't wait while she eyes a fishy board that has a potato on it" {
  var kitchen = Kitchen()
  board = Spot.tool(:oak_board)
  _ = kitchen.drag(:crate(:fish), board)
  _ = kitchen.drag(board, :bin)
  _ = kitchen.drag(:crate(:potato), board)
  expect advise(kitchen, :eyeing(board)) == :drag(board, :bin)
  _ = kitchen.drag(board, :bin)
  expect advise(kitchen, :eyeing(board)) == :drag(board, :sink)
}
