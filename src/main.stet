// The command line. This is the only module that reaches outside the program.
import cli
import io
import ./booklet
import ./command_line { Options, PackOptions, Seed, SheetOptions }
import ./grade { Grade }
import ./maker
import ./picture { Paper, Side }
import ./roster
import ./seating { ClassSeed }
import ./tangle { Tangle }

const default_level = 3

// A random seed is short enough to copy from the foot of a sheet.
const random_seeds = 1_000_000

// A page of `sheet` or `pack` is one that the command line asked for, and has no loner.
claim before picture.draw(puzzle, seed, side, paper) {
  any cli.read<Options>(_, _, _, _, _) returned options {
    is_asked_for(options, Grade.of(puzzle).level(), seed, side, paper)
  }
}

claim before picture.draw(puzzle, _, _, _) {
  every row in 0..puzzle.noodles.size { maker.crosses_another(puzzle, row) }
}

// The seed at the foot of a page is the one that made its tangle.
claim before picture.draw(puzzle, seed, _, _) {
  any maker.make(_, used) returned made { used == seed and identical(made, puzzle) }
}

// A key is only drawn for a level and a seed that were both given, or after its own sheet.
claim before picture.draw(puzzle, seed, side, _) {
  if side is :key { was_named(puzzle, seed) or has_its_sheet(puzzle, seed) }
}

// A class's pages are those that were dealt to the roster's children, with the seed and on the
// paper that were asked for. Its keys are drawn nowhere but with its sheets.
claim before booklet.draw(handouts, _, paper) {
  any cli.read<Options>(_, _, _, _, _) returned options {
    any seating.deal(chart, seed) returned dealt {
      options.command is :class(_, _)
        and paper == options.paper
        and (options.seed else seed) == seed
        and identical(dealt, handouts)
        and any roster.parse(_) returned listed { listed == chart.children() }
    }
  }
}

claim never uses picture.draw_named_sheet except [booklet.draw]
claim never uses booklet.draw_small_keys except [booklet.draw]

// No other code draws a tangle or its answers, so these rules cover every page.
claim never uses picture.draw_tangle except [picture.draw, booklet.draw]
claim never uses picture.answer_line except [picture.draw, booklet.draw]

spec fn was_named(puzzle: Tangle, seed: Int) -> Bool {
  any cli.read<Options>(_, _, _, _, _) returned options {
    options.command is :sheet(sheet)
      and sheet.level == Grade.of(puzzle).level()
      and options.seed == seed
  }
}

spec fn has_its_sheet(puzzle: Tangle, seed: Int) -> Bool {
  any picture.draw(drawn, used, side, _) returned _ {
    side is :sheet and used == seed and identical(drawn, puzzle)
  }
}

spec fn is_asked_for(options: Options, level: Int, seed: Int, side: Side, paper: Paper) -> Bool {
  paper == options.paper and (options.seed else seed) == seed and match options.command {
    :sheet(sheet) => level == (sheet.level else 3) and (side is :key) == sheet.key
    :pack(_, pack) => pack.from <= level <= pack.to
    :class(_, _) => false  // Its pages are drawn by `booklet.draw`.
  }
}

fn make_sheet(options: SheetOptions, seed: Seed, paper: Paper) {
  side: Side = if options.key { :key } else { :sheet }
  page = picture.draw(maker.make(options.level else default_level, seed), seed, side, paper)
  io.save_or_print(options.out?.path(), add => add(page))
}

fn make_pack(folder: Path, options: PackOptions, seed: Seed, paper: Paper) {
  // A print can block, fail or end the program, so no page is saved after one. And every page is
  // saved, unless the folder, a page or a tangle couldn't be made.
  claim before io.save(_, _, _) { io.printed() == [] }
  claim io.save.calls.size == 2 * (options.to - options.from + 1)
    or io.make_folders failed _
    or io.save failed _
    or maker.make failed _

  // A level with no clear tangle stops the pack, and is the failure that's reported.
  claim (fails maker.NoTangleFound(_)) == maker.make failed _

  var list = ""
  save_levels(folder, options, seed, paper, edit list) catch stopped {
    // The failure to report is the one that stopped the pack. Unlike other prints, this one doesn't
    // end the program if the pipe is closed.
    io.write_stdout(list) catch _ {}
    fail stopped
  }

  io.with_stdout(add => add(list))
}

// Adds a line to the list for each level that's saved whole.
//
// The seed is in each name, so a second pack in the same folder can't part a sheet from its key.
fn save_levels(folder: Path, options: PackOptions, seed: Seed, paper: Paper, edit list: Text) {
  io.make_folders(folder)
  for level in options.from..=options.to {
    puzzle = maker.make(level, seed)
    for side in Side.all {
      name = "{side.name}-{seed}-{level.zero_pad(2)}.svg"
      io.save("{folder}/{name}", picture.draw(puzzle, seed, side, paper))
    }

    list.add("{picture.caption(puzzle, seed)}\n")
  }
}

type UnreadableRoster { cause: io.Error }
type UnsavedClass { name: Text, cause: io.Error }

fn make_class(roster_file: Path, folder: Path, seed: ClassSeed, paper: Paper) {
  // Nothing is made until every child has a puzzle, and nothing is printed until the file is saved.
  claim before io.make_folders(_, _) { seating.deal returned _ }
  claim before io.save(_, _, _) { seating.deal returned _ and io.printed() == [] }
  claim io.printed() == [] or io.save returned _
  claim never uses files except [files.read, io.make_folders, io.save]

  // Dealing can take minutes. The given seeds are checked before it, and then the folder.
  claim if fails seating.Clash(_) or fails seating.UnclearSeed(_) { seating.deal never called }
  claim before check_folder(_) { seating.reserve returned _ }
  claim before seating.deal(_, _) { check_folder returned _ }

  contents = io.read(roster_file) catch cause { fail UnreadableRoster { cause } }
  chart = seating.reserve(roster.parse(contents))

  name = "class-{seed}.html"
  check_folder(folder) catch cause { fail UnsavedClass { name, cause } }

  handouts = seating.deal(chart, seed)
  drawn = booklet.draw(handouts, "Follow Your Own Noodle, class {seed}", paper)

  {
    io.make_folders(folder)
    io.save("{folder}/{name}", drawn.html)
  } catch cause {
    fail UnsavedClass { name, cause }
  }

  io.with_stdout(add => {
    for handout in handouts {
      add("{handout.child.name} · {picture.caption(handout.puzzle, handout.seed)}\n")
    }

    add("Saved {name}, {drawn.pages} pages\n")
  })
}

// Fails as making the folder would, if something else is in its place or in that of one above it.
fn check_folder(folder: Path) {
  // This comes first, or a folder that another run has just made could pass for a broken link.
  is_taken = io.exists(folder)
  _ = io.Folder.open_to_read(folder) catch e {
    is_broken_link = is_taken and e.reason is :missing | :invalid
    if e.reason is :not_folder or is_broken_link { fail e }
  }
}

fn run(options: Options, seed: Seed) {
  match options.command {
    :sheet(sheet) => make_sheet(sheet, seed, options.paper)
    :pack(folder, pack) => make_pack(folder.path(), pack, seed, options.paper)
    :class(file, folder) => make_class(file.path(), folder.path(), seed, options.paper)
  }
}

fn main() -> u8 {
  // The exit code is 1 just when a class can't be dealt, or another command found no clear tangle.
  claim (result == 1)
    == (seating.reserve failed _
      or seating.deal failed _
      or (seating.reserve never called and maker.make failed _))

  options = cli.read<Options>("noodle") catch e { return cli.report(e) }

  seed = options.seed else Random.below(random_seeds)
  run(options, seed) catch e {
    return match e {
      maker.NoTangleFound(missing) => io.report(
        1,
        "noodle: seed {seed} gave no clear tangle at level {missing.level}; try another",
      )
      seating.OutOfSeeds(left_out) => io.report(
        1,
        "noodle: seed {seed} ran out of puzzles before {left_out.name} had one; try another",
      )
      seating.UnclearSeed(given) => io.report(
        1,
        "noodle: {given.name} can't have seed {given.seed}, which gives no clear tangle at level {given.level}",
      )
      seating.Clash(pair) => io.report(
        1,
        "noodle: {pair.earlier} and {pair.later} can't both keep their seeds, or two neighbors would share an answer; take one seed off, as moving a child only sometimes helps",
      )
      UnreadableRoster(unread) => io.report(2, "noodle: can't read the roster: {unread.cause}")
      roster.Invalid(reason) => io.report(2, "noodle: {reason}")
      UnsavedClass(unsaved) => io.report(3, "noodle: can't save {unsaved.name}: {unsaved.cause}")
      io.Error(reason) => io.report(3, "noodle: {reason}")
    }
  }

  0
}
