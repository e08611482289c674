// Reads the command line and runs a command. Only this and commands/ reach outside the program.
import cli
import io
import ./booklet
import ./command_line { Options, Seed }
import ./commands/class
import ./commands/pack
import ./commands/sheet
import ./grade { Grade }
import ./maker
import ./picture { Paper, Side }
import ./roster
import ./seating
import ./tangle { Tangle }

// A random seed is short enough to copy from the foot of a sheet.
const random_seeds = 1_000_000

// A page of `sheet` or `pack` is one that the command line asked for, and has no loner.
claim before picture.draw(puzzle, seed, side, paper) {
  any cli.read<Options>(_, _, _, _, _) returned options {
    is_asked_for(options, Grade.of(puzzle).level(), seed, side, paper)
  }
}

claim before picture.draw(puzzle, _, _, _) {
  every row in 0..puzzle.noodles.size { maker.crosses_another(puzzle, row) }
}

// The seed at the foot of a page is the one that made its tangle.
claim before picture.draw(puzzle, seed, _, _) {
  any maker.make(_, used) returned made { used == seed and identical(made, puzzle) }
}

// A key is only drawn for a level and a seed that were both given, or after its own sheet.
claim before picture.draw(puzzle, seed, side, _) {
  if side is :key { was_named(puzzle, seed) or has_its_sheet(puzzle, seed) }
}

// A class's pages are those that were dealt to the roster's children, with the seed and on the
// paper that were asked for. Its keys are drawn nowhere but with its sheets.
claim before booklet.draw(handouts, _, paper) {
  any cli.read<Options>(_, _, _, _, _) returned options {
    any seating.deal(chart, seed) returned dealt {
      options.command is :class(_, _)
        and paper == options.paper
        and (options.seed else seed) == seed
        and identical(dealt, handouts)
        and any roster.parse(_) returned listed { listed == chart.children() }
    }
  }
}

claim never uses picture.draw_named_sheet except [booklet.draw]
claim never uses booklet.draw_small_keys except [booklet.draw]

// No other code draws a tangle or its answers, so these rules cover every page.
claim never uses picture.draw_tangle except [picture.draw, booklet.draw]
claim never uses picture.answer_line except [picture.draw, booklet.draw]

spec fn was_named(puzzle: Tangle, seed: Int) -> Bool {
  any cli.read<Options>(_, _, _, _, _) returned options {
    options.command is :sheet(asked)
      and asked.level == Grade.of(puzzle).level()
      and options.seed == seed
  }
}

spec fn has_its_sheet(puzzle: Tangle, seed: Int) -> Bool {
  any picture.draw(drawn, used, side, _) returned _ {
    side is :sheet and used == seed and identical(drawn, puzzle)
  }
}

spec fn is_asked_for(options: Options, level: Int, seed: Int, side: Side, paper: Paper) -> Bool {
  paper == options.paper and (options.seed else seed) == seed and match options.command {
    :sheet(asked) => level == (asked.level else 3) and (side is :key) == asked.key
    :pack(_, asked) => asked.from <= level <= asked.to
    :class(_, _) => false  // Its pages are drawn by `booklet.draw`.
  }
}

fn run(options: Options, seed: Seed) {
  match options.command {
    :sheet(asked) => sheet.make(asked, seed, options.paper)
    :pack(folder, asked) => pack.make(folder.path(), asked, seed, options.paper)
    :class(file, folder) => class.make(file.path(), folder.path(), seed, options.paper)
  }
}

fn main() -> u8 {
  // The exit code is 1 just when a class can't be dealt, or another command found no clear tangle.
  claim (result == 1)
    == (seating.reserve failed _
      or seating.deal failed _
      or (seating.reserve never called and maker.make failed _))

  options = cli.read<Options>("noodle") catch e { return cli.report(e) }

  seed = options.seed else Random.below(random_seeds)
  run(options, seed) catch e {
    return match e {
      maker.NoTangleFound(missing) => io.report(
        1,
        "noodle: seed {seed} gave no clear tangle at level {missing.level}; try another",
      )
      seating.OutOfSeeds(left_out) => io.report(
        1,
        "noodle: seed {seed} ran out of puzzles before {left_out.name} had one; try another",
      )
      seating.UnclearSeed(given) => io.report(
        1,
        "noodle: {given.name} can't have seed {given.seed}, which gives no clear tangle at level {given.level}",
      )
      seating.Clash(pair) => io.report(
        1,
        "noodle: {pair.earlier} and {pair.later} can't both keep their seeds, or two neighbors would share an answer; take one seed off, as moving a child only sometimes helps",
      )
      class.UnreadableRoster(unread) =>
        io.report(2, "noodle: can't read the roster: {unread.cause}")
      roster.Invalid(reason) => io.report(2, "noodle: {reason}")
      class.UnsavedClass(unsaved) =>
        io.report(3, "noodle: can't save {unsaved.name}: {unsaved.cause}")
      io.Error(reason) => io.report(3, "noodle: {reason}")
    }
  }

  0
}
