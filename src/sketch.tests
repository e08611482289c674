test "each plan has the grade of its level" {
  level = each(1..=10)
  plan = plan_for(level)
  expect grade.Grade { crossings: u32(plan.crossings), centimeters: u32(plan.centimeters) }.level()
    == level
}

// The search can get stuck short of its plan, and the maker then discards the draft.
test "most sketches are the size of their level" {
  var rng = random.new(1), on_level = 0
  for _ in 0..10 {
    draft = sketch(edit rng, plan_for(3))
    expect draft.bowls.sorted() == [0, 1, 2]

    crossings = Survey.of(draft.noodles).junctions.size
    length = draft.noodles.sum(beads => curve.length(beads)).to_int() else panic("it's finite")
    size = grade.Grade { crossings: u32(crossings), centimeters: u32(length / 10) }
    if size.level() == 3 { on_level += 1 }
  }

  expect on_level >= 8
}
