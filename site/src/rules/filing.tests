// Which failed swabs are repeats. Each test has her swab the same thing every twelve seconds.
import ./cook { make }
import ./history { Mark, lanes }
import ./moves { Spot }
import ./service { Service }
import ./things { Ingredient, Tool }

const board = Spot.tool(:oak_board)

// Keeps every other tool in the sink, until she has taken her next swab.
fn swab_only(edit service: Service, spot: Spot) {
  taken = service.inspector.swabs.size
  while service.inspector.swabs.size == taken {
    for tool in Tool.all {
      if spot != :tool(tool) and not service.kitchen.is_washing(:tool(tool)) {
        _ = service.drag(:tool(tool), :sink)
      }
    }

    service.tick()
  }

  expect service.inspector.swabs.last()?.spot == spot
}

fn soil_board(edit service: Service, ingredients: [Ingredient]) {
  for ingredient in ingredients {
    _ = service.drag(:crate(ingredient), board)
    _ = service.drag(board, :bin)
  }
}

// Returns at 1:03, with one case, about the oak board.
fn first_case_for(ingredients: [Ingredient]) -> Service {
  var service = Service(:training, 1)
  soil_board(edit service, ingredients)
  swab_only(edit service, board)
  service
}

fn times(service: Service) -> List<List<Int>> {
  service.files.map(file => [file.case.time] + file.found_again)
}

test "fewer traces make a new case, and the first can still be repeated after it" {
  var service = first_case_for([:nuts, :fish])

  // The board carries both throughout, but a fish that's sitting on it excuses one.
  _ = service.drag(:crate(:fish), board)
  swab_only(edit service, board)
  _ = service.drag(board, :bin)
  swab_only(edit service, board)
  expect times(service) == [[630, 870], [750]]
  expect lanes(service)[1].marks == [
    Mark { time: 630, case_index: 0 },
    Mark { time: 750, case_index: 1 },
    Mark { time: 870, case_index: 0 },
  ]
}

test "an excused trace doesn't make a new case" {
  var service = first_case_for([:nuts])
  _ = service.drag(:crate(:fish), board)
  swab_only(edit service, board)
  expect times(service) == [[630, 750]]
}

test "after a wash, any trace makes a new case, which is the one that's repeated" {
  ingredient = each(Ingredient.nuts, Ingredient.egg)
  var service = first_case_for([:nuts])
  _ = service.drag(board, :sink)
  while service.kitchen.is_washing(:tool(:oak_board)) { service.tick() }
  soil_board(edit service, [ingredient])
  for _ in 0..2 { swab_only(edit service, board) }

  // The board queued behind the other tools, so she had nothing to swab at 1:15 and 1:27.
  expect times(service) == [[630], [990, 1110]] and service.tally().failed_swabs == 3
}

test "a plate opens a case every time" {
  var service = Service(:training, 1)
  _ = service.drag(:crate(:fish), :tool(:iron_pan))
  _ = service.drag(:tool(:iron_pan), :bin)
  make(edit service, :toast, 1)
  for _ in 0..2 { swab_only(edit service, :plate(1)) }
  expect times(service) == [[630], [750]]
}
