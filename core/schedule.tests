test catch_up {
  100, 10, 100 => CatchUp { missed: 0, next: 110 }
  100, 10, 109 => CatchUp { missed: 0, next: 110 }
  100, 10, 110 => CatchUp { missed: 1, next: 120 }
  100, 10, 139 => CatchUp { missed: 3, next: 140 }
}

test "a schedule ends where the clocks do" {
  last = Int.max_value()
  expect catch_up(0, last, 5) == CatchUp { missed: 0, next: last }
  expect catch_up(1, last, 5) == CatchUp { missed: 0, next: none }
  expect catch_up(0, 1, last) == CatchUp { missed: last, next: none }
}
