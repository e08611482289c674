import ./samples

fn level_of(crossings: u32, centimeters: u32) -> Level { Grade { crossings, centimeters }.level() }

test level_of {
  0, 0       => 1
  1, 66      => 1
  1, 67      => 2
  2, 66      => 2
  30, 182    => 9
  30, 183    => 10
  9999, 9999 => 10
}

test "a grade counts the crossings, and adds up all the noodles" {
  // The field is 18.6 cm wide.
  expect Grade.of(tangle.inspect(samples.above_straight([])))
    == Grade { crossings: 0, centimeters: 37 }

  // Each of these is 3.4 cm longer, since it drops 8.1 cm at 45°.
  expect Grade.of(tangle.inspect(samples.swap_at(45.0))) == Grade { crossings: 1, centimeters: 44 }
}
