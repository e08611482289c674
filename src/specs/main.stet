// The terms of main's claims about pages. None of this is built into the program.
part of main

// Whether the command line gave both this puzzle's level and this seed.
spec fn was_named(puzzle: Tangle, seed: Int) -> Bool {
  any cli.read<Options>(_, _, _, _, _) returned options {
    options.command is :sheet(asked)
      and asked.level == Grade.of(puzzle).level()
      and options.seed == seed
  }
}

spec fn has_its_sheet(puzzle: Tangle, seed: Int) -> Bool {
  any picture.draw(drawn, used, side, _) returned _ {
    side is :sheet and used == seed and identical(drawn, puzzle)
  }
}

// The default level is written out, so that a change to `default_level` doesn't go unnoticed.
spec fn is_asked_for(options: Options, level: Int, seed: Int, side: Side, paper: Paper) -> Bool {
  paper == options.paper and (options.seed else seed) == seed and match options.command {
    :sheet(asked) => level == (asked.level else 3) and (side is :key) == asked.key
    :pack(_, asked) => asked.from <= level <= asked.to
    :class(_, _) => false  // Its pages are drawn by `booklet.draw`.
  }
}
