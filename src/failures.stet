// The message and the exit code for each way that a command can fail.
import io
import ./commands/class
import ./maker
import ./roster
import ./seating

// Runs a command that was given this seed, reports any failure, and returns the exit code.
//
// Each message is written with its prefix, since a LogLine that began with a name would quote it.
pub fn report(
  seed: Int,
  command: fn() fails maker.NoTangleFound | seating.OutOfSeeds | seating.UnclearSeed | seating.Clash | class.UnreadableRoster | roster.Invalid | class.UnsavedClass | io.Error,
) -> u8 {
  command() catch e {
    return match e {
      maker.NoTangleFound(missing) => io.report(
        1,
        "noodle: seed {seed} gave no clear tangle at level {missing.level}; try another",
      )
      seating.OutOfSeeds(left_out) => io.report(
        1,
        "noodle: seed {seed} ran out of puzzles before {left_out.name} had one; try another",
      )
      seating.UnclearSeed(given) => io.report(
        1,
        "noodle: {given.name} can't have seed {given.seed}, which gives no clear tangle at level {given.level}",
      )
      seating.Clash(pair) => io.report(
        1,
        "noodle: {pair.earlier} and {pair.later} can't both keep their seeds, or two neighbors would share an answer; take one seed off, as moving a child only sometimes helps",
      )
      class.UnreadableRoster(unread) =>
        io.report(2, "noodle: can't read the roster: {unread.cause}")
      roster.Invalid(reason) => io.report(2, "noodle: {reason}")
      class.UnsavedClass(unsaved) =>
        io.report(3, "noodle: can't save {unsaved.name}: {unsaved.cause}")
      io.Error(reason) => io.report(3, "noodle: {reason}")
    }
  }

  0
}
