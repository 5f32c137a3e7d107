import ./grade { Tally }
import ./nights { Night }
import ./service { Service }

fn obey(night: Night, seed: Int, ticks_per_move: Int) -> Tally {
  var service = Service(night, seed)
  while not service.is_over() {
    match advise(service.kitchen) {
      some(:drag(from, to)) => _ = service.drag(from, to)
      some(:serve(number)) => _ = service.serve(number)
      none => {}
    }

    for _ in 0..ticks_per_move { service.tick() }
  }

  service.tally()
}

test "a cook who obeys the chef never has a plate returned, at any pace" {
  tally = obey(Night.all[each(0..4)], each(1, 2), each(5, 30))
  expect tally.returned == 0 and tally.enjoyed > 0
}

test "an A can be earned on every night" { expect obey(Night.all[each(0..4)], 1, 6).grade() == :a }
