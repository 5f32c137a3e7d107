import ./cook { fill_oldest, pass_seconds, wash }

test "each lane has its own stains, touches, washes and cases" {
  var service = Service(:training, 1)
  _ = fill_oldest(edit service)
  wash(edit service, [:iron_pan])
  _ = fill_oldest(edit service)
  pass_seconds(edit service, 50)
  [plates, oak, green, _, _, spoon, pan, _] = lanes(service) else panic("expected eight lanes")

  expect plates.symbols == [Symbol { time: 60, kind: :fed }]
  expect plates.marks == [Mark { time: 140, case_index: 0 }]
  expect oak.stains == [Stain { trace: :egg, start: 110, end: 640 }]
  expect green == Lane { item: :tool(:green_board) }
  expect spoon.marks == [Mark { time: 630, case_index: 1 }]
  expect pan.stains == [Stain { trace: :egg, start: 0, end: 110 }]
  expect pan.symbols.map(symbol => symbol.kind) == [:touch, :touch, :touch, :wash, :touch]
  expect pan.marks == []
}

test "a mark takes the first tier that has room for it" {
  marks = [0, 0, 9, 10, 18, 30].map(time => Mark { time, case_index: 0 })
  expect stack(marks, 10).map(stacked => stacked.tier) == [0, 1, 2, 0, 1, 0] and stack([], 10) == []
}
