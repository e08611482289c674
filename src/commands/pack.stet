// The `pack` command, which saves a sheet and a key for each level, and then lists them.
import io
import ../command_line { PackOptions, Seed }
import ../maker
import ../picture { Paper, Side }

pub fn make(folder: Path, options: PackOptions, seed: Seed, paper: Paper) {
  // A print can block, fail or end the program, so no page is saved after one. And every page is
  // saved, unless the folder, a page or a tangle couldn't be made.
  claim before io.save(_, _, _) { io.printed() == [] }
  claim io.save.calls.size == 2 * (options.to - options.from + 1)
    or io.make_folders failed _
    or io.save failed _
    or maker.make failed _

  // A level with no clear tangle stops the pack, and is the failure that's reported.
  claim (fails maker.NoTangleFound(_)) == maker.make failed _

  var list = ""
  save_levels(folder, options, seed, paper, edit list) catch stopped {
    // The failure to report is the one that stopped the pack. Unlike other prints, this one doesn't
    // end the program if the pipe is closed.
    io.write_stdout(list) catch _ {}
    fail stopped
  }

  io.with_stdout(add => add(list))
}

// Adds a line to the list for each level that's saved whole.
//
// The seed is in each name, so a second pack in the same folder can't part a sheet from its key.
fn save_levels(folder: Path, options: PackOptions, seed: Seed, paper: Paper, edit list: Text) {
  io.make_folders(folder)
  for level in options.from..=options.to {
    puzzle = maker.make(level, seed)
    for side in Side.all {
      name = "{side.name}-{seed}-{level.zero_pad(2)}.svg"
      io.save("{folder}/{name}", picture.draw(puzzle, seed, side, paper))
    }

    list.add("{picture.caption(puzzle, seed)}\n")
  }
}
