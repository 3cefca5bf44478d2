test catch_up {
  100, 10, 100 => CatchUp { missed: 0, next: 110 }
  100, 10, 109 => CatchUp { missed: 0, next: 110 }
  100, 10, 110 => CatchUp { missed: 1, next: 120 }
  100, 10, 139 => CatchUp { missed: 3, next: 140 }
}

test "a schedule ends where the clocks do" {
  last = Int.max_value()
  expect catch_up(0, last, 5) == CatchUp { missed: 0, next: last }
  expect catch_up(1, last, 5) == CatchUp { missed: 0, next: none }
  expect catch_up(0, 1, last) == CatchUp { missed: last, next: none }
}

test go_back {
  100, 10, 160, 140 => none
  100, 10, 160, 139 => 140
  100, 10, 160, 121 => 130
  100, 10, 160, 120 => 120
  100, 10, 160, 101 => 110
  100, 10, 160, 0   => 100
  100, 10, 110, 90  => none
  100, 10, 110, 89  => 100
  100, 10, 100, 0   => none
}

test "going back doesn't overflow at the ends of the clock" {
  last = Int.max_value()
  expect go_back(0, last, last, last) is none
  expect go_back(last, last, last, 0) is none
  expect go_back(0, 1, last, last - 3) == last - 3
  expect go_back(1, last / 2, last, 0) == 1
}

test latest_hold {
  100, 10, 150 => 170
  100, 10, 100 => 120
  100, 10, 0   => 120
}

expect latest_hold(2, Int.max_value() / 2, 0) == Int.max_value()
expect latest_hold(0, Int.max_value(), Int.max_value()) == Int.max_value()

test carry_hold {
  100, 10, 170, 155, 900 => 170
  100, 10, 170, 155, 150 => 170
  100, 10, 170, 155, 149 => 164
  100, 10, 170, 175, 149 => 149
  100, 10, 120, 105, 0   => 120
  100, 10, 121, 105, 0   => 16
}

expect carry_hold(0, Int.max_value() / 2, Int.max_value(), 1, 0) == Int.max_value() - 1
