// Reads the command line and runs a command. Only this and commands/ reach outside the program.
import cli
import ./booklet
import ./command_line { Options, Seed }
import ./commands/class
import ./commands/pack
import ./commands/sheet
import ./failures
import ./grade { Grade }
import ./maker
import ./picture { Paper, Side }
import ./roster
import ./seating
import ./tangle { Tangle }

part specs/main

// A random seed is short enough to copy from the foot of a sheet.
const random_seeds = 1_000_000

fn main() -> u8 {
  // The exit code is 1 just when a class can't be dealt, or another command found no clear tangle.
  // Only a class calls `reserve`, so `reserve never called` stands for the other commands. That's
  // needed because a class goes on to its next seed when `maker.make` fails, and may still succeed.
  claim (result == 1)
    == (seating.reserve failed _
      or seating.deal failed _
      or (seating.reserve never called and maker.make failed _))

  options = cli.read<Options>("noodle") catch e { return cli.report(e) }
  seed = options.seed else Random.below(random_seeds)
  failures.report(seed, () => run(options, seed))
}

fn run(options: Options, seed: Seed) {
  match options.command {
    :sheet(asked) => sheet.make(asked, seed, options.paper)
    :pack(folder, asked) => pack.make(folder.path(), asked, seed, options.paper)
    :class(file, folder) => class.make(file.path(), folder.path(), seed, options.paper)
  }
}

// The rules below are about the whole program, so they have to be in this file.

// A page of `sheet` or `pack` is one that the command line asked for, and has no loner.
claim before picture.draw(puzzle, seed, side, paper) {
  any cli.read<Options>(_, _, _, _, _) returned options {
    is_asked_for(options, Grade.of(puzzle).level(), seed, side, paper)
  }
}

claim before picture.draw(puzzle, _, _, _) {
  every row in 0..puzzle.noodles.size { maker.crosses_another(puzzle, row) }
}

// The seed at the foot of a page is the one that made its tangle.
claim before picture.draw(puzzle, seed, _, _) {
  any maker.make(_, used) returned made { used == seed and identical(made, puzzle) }
}

// A key is only drawn for a level and a seed that were both given, or after its own sheet.
claim before picture.draw(puzzle, seed, side, _) {
  if side is :key { was_named(puzzle, seed) or has_its_sheet(puzzle, seed) }
}

// A class's pages are those that were dealt to the roster's children, with the seed and on the
// paper that were asked for. Its keys are drawn nowhere but with its sheets.
claim before booklet.draw(handouts, _, paper) {
  any cli.read<Options>(_, _, _, _, _) returned options {
    any seating.deal(chart, seed) returned dealt {
      options.command is :class(_, _)
        and paper == options.paper
        and (options.seed else seed) == seed
        and identical(dealt, handouts)
        and any roster.parse(_) returned listed { listed == chart.children() }
    }
  }
}

claim never uses picture.draw_named_sheet except [booklet.draw]
claim never uses booklet.draw_small_keys except [booklet.draw]

// No other code draws a tangle or its answers, so these rules cover every page.
claim never uses picture.draw_tangle except [picture.draw, booklet.draw]
claim never uses picture.answer_line except [picture.draw, booklet.draw]
