fn scaled_coordinate(coordinate: i32, numerator: Factor, denominator: Factor) -> i32? {
  Ratio { numerator, denominator }.apply(Point(coordinate, 0))?.x
}

test scaled_coordinate {
  14, 1, 10                                    => 1
  16, 1, 10                                    => 2
  15, 1, 10                                    => 2
  25, 1, 10                                    => 2
  -15, 1, 10                                   => -2
  -25, 1, 10                                   => -2
  -26, 1, 10                                   => -3
  1_073_741_824, 2_147_483_646, 2_147_483_647  => 1_073_741_823
  -2_147_483_648, 2_147_483_647, 2_147_483_647 => -2_147_483_648
  -2_147_483_648, 2_147_483_647, 1             => none
}

test "the range applies after rounding" {
  // These are 2,147,483,647.2, 2,147,483,647.5 and -2,147,483,648.5.
  expect scaled_coordinate(1_789_569_706, 6, 5) == 2_147_483_647
  expect scaled_coordinate(1_431_655_765, 3, 2) is none
  expect scaled_coordinate(-6_700_417, 641, 2) == -2_147_483_648
}

test "either coordinate can leave the range" {
  double = Ratio { numerator: 2, denominator: 1 }
  expect double.apply(Point(3, -4)) == Point(6, -8)
  expect double.apply(each(Point(1 << 30, 0), Point(0, 1 << 30))) is none
}
