// What the command line can ask for. The comments on its options and commands are the help.
import cli
import ./grade { Level }
import ./picture { Paper }
import ./seating

// Makes tangled-noodle tracing sheets as SVG.
pub data Options {
  seed: Seed?,             // the same seed gives the same sheets (default: a random one)
  paper: Paper = :letter,  // the paper size
  command: Command,
}
  where not is_too_large_for_a_class(command, seed), "--seed can't be above 999999999 for a class",
    not is_key_without_its_sheet(command, seed),
    "--key needs the --level and the --seed from the foot of its sheet"

pub type Command =
  | sheet(SheetOptions)                  // make one sheet, or its key
  | pack(folder: cli.File, PackOptions)  // save a sheet and a key for each level
  // save a class's named sheets and their keys, as one file to print
  // example: noodle class kids.txt week, where each line of kids.txt is like `Mary Jo, 2`
  // to give a child the same sheet again, add the seed from its foot, as in `Ben, 2, 7004`
  | class(roster: cli.File, folder: cli.File)

pub data SheetOptions {
  level: Level?,   // from 1, the easiest, to 10 (default: 3, except with --key)
  key: Bool,       // draw the key, which needs --level and --seed from the foot of its sheet
  out: cli.File?,  // save it here, and don't print it
}

pub data PackOptions {
  from: Level = grade.easiest,  // the first level
  to: Level = grade.hardest,    // the last level
} where from <= to, "--from is above --to"

Options is cli.Cli { paper as "--paper", command as "COMMAND" }
SheetOptions is cli.Cli { out as "-o --out" }
PackOptions is cli.Cli

pub type Seed = Int where it >= 0

fn is_too_large_for_a_class(command: Command, seed: Seed?) -> Bool {
  command is :class(_, _) and (seed else 0) > seating.max_class_seed
}

// With a random seed or the default level, it would be the key to some other sheet.
fn is_key_without_its_sheet(command: Command, seed: Seed?) -> Bool {
  command is :sheet(sheet) and sheet.key and (sheet.level is none or seed is none)
}
