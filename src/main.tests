// These tests run the real main on a simulated machine.
import server/scenarios { CommandResult, check_concurrent, read_file, run_command, write_file }

fn with_tool(scene: fn()) { scenarios.run(main, autostart: false, scene) }

fn page(level: Level, seed: Int, side: Side, paper: Paper = :letter) -> Text {
  picture.draw(maker.make(level, seed), seed, side, paper)
}

test "a sheet or its key is printed or saved" with scenarios {
  with_tool(() => {
    expect run_command("sheet --seed 4") == CommandResult { stdout: page(3, 4, :sheet) }
    expect run_command("sheet --seed 7 -o sheet.svg") == CommandResult {}
    expect read_file("sheet.svg") == page(3, 7, :sheet)
    expect run_command("sheet --level 1 --seed 4 --key --paper a4 -o key.svg") == CommandResult {}
    expect read_file("key.svg") == page(1, 4, :key, :a4)
  })
}

test "a random seed is printed on the sheet, and makes it again" with scenarios {
  with_tool(() => {
    sheet = run_command("sheet --level 1").stdout
    (_, some(rest)) = sheet.cut_text("· seed ") else panic("the sheet has a seed")
    expect run_command("sheet --level 1 --seed {rest.cut('<').0}").stdout == sheet
  })
}

test "a wrong command line exits with 2, and prints no picture" with scenarios {
  arguments = each(
    "",
    "sheet --level 0",
    "sheet --level 11",
    "sheet --seed -1",
    "sheet --paper a3",
    "sheet --key",
    "pack",
    "pack week --from 3 --to 2",
  )
  with_tool(() => {
    outcome = run_command(arguments)
    expect outcome.exit_code == 2 and outcome.stdout == "" and outcome.stderr != ""
  })
}

test "a key is refused without both the level and the seed of its sheet" with scenarios {
  given = each("--seed 7", "--level 5", "--level 3", "")
  out = each("", "-o key.svg")
  with_tool(() => {
    expect run_command("sheet --key {given} {out}") == CommandResult {
      exit_code: 2,
      stderr: "noodle: --key needs the --level and the --seed from the foot of its sheet (see --help)\n",
    }

    expect read_file("key.svg") is none
  })
}

test "the help says what a key needs" with scenarios {
  with_tool(() => {
    help = run_command("sheet --help").stdout
    expect help.contains("needs --level and --seed from the foot of its sheet")
  })
}

test "the level and the seed at the foot of a sheet give its key" with scenarios {
  (level, answers) = each((3, "1–A, 2–B, 3–C"), (5, "1–D, 2–A, 3–B, 4–C"))
  with_tool(() => {
    expect run_command("sheet --key --level {level} --seed 7 -o key.svg") == CommandResult {}
    expect read_file("key.svg") is some(key) and key.contains(">{answers}<")
  })
}

test "a file that can't be saved exits with 3" with scenarios {
  with_tool(() => {
    expect run_command("sheet --level 1 -o none/a.svg")
      == CommandResult { exit_code: 3, stderr: "noodle: \"none/a.svg\": no such file or folder\n" }
  })
}

test "a pack exits with 3 if its folder or one of its pages can't be saved" with scenarios {
  obstacle = each("week", "week/key-9-01.svg/note")
  with_tool(() => {
    write_file(obstacle, "")
    outcome = run_command("pack week --to 1 --seed 9")
    expect outcome.exit_code == 3 and outcome.stdout == "" and outcome.stderr.contains("week")
  })
}

// Runs a command whose reader has gone, as after `| head`.
fn run_unread(arguments: Str) -> CommandResult {
  command = scenarios.start_command(arguments)
  command.close_output()
  exit_code = command.wait_for_exit(1m) else panic("a command ends")
  CommandResult { exit_code, stderr: command.stderr() }
}

test "a pack whose list nobody reads is saved whole, and ends quietly with 141" with scenarios {
  with_tool(() => {
    expect run_unread("pack week --to 3 --seed 7") == CommandResult { exit_code: 141 }
    for level in 1..=3 {
      expect read_file("week/sheet-7-0{level}.svg") == page(level, 7, :sheet)
      expect read_file("week/key-7-0{level}.svg") == page(level, 7, :key)
    }
  })
}

test "a page that can't be saved stops a pack there, whether or not its list is read"
    with scenarios {
  arguments = "pack week --to 3 --seed 7"
  (is_read, stdout) =
    each((true, "Level 1 of 10 · 2 crossings · 49 cm of noodle · score 59 · seed 7\n"), (false, ""))
  with_tool(() => {
    write_file("week/key-7-02.svg/note", "in the way\n")
    outcome = if is_read { run_command(arguments) } else { run_unread(arguments) }
    expect outcome.exit_code == 3 and outcome.stdout == stdout
    expect outcome.stderr.lines().size == 1 and outcome.stderr.contains("key-7-02.svg")
    expect read_file("week/sheet-7-02.svg") == page(2, 7, :sheet)
    expect read_file("week/sheet-7-03.svg") is none
  })
}

test "a pack has the same sheets and keys as the sheet command" with scenarios {
  with_tool(() => {
    captions = [2, 3].map(level => picture.caption(maker.make(level, 9), 9) + "\n")
    expect run_command("pack class/week --from 2 --to 3 --seed 9")
      == CommandResult { stdout: captions.join("") }
    for level in 2..=3 {
      expect read_file("class/week/sheet-9-0{level}.svg") == page(level, 9, :sheet)
      expect read_file("class/week/key-9-0{level}.svg") == page(level, 9, :key)
    }

    expect read_file("class/week/sheet-9-01.svg") is none
    expect read_file("class/week/sheet-9-04.svg") is none
  })
}

test "a pack is on the paper that was asked for" with scenarios {
  with_tool(() => {
    expect run_command("pack week --to 1 --seed 9 --paper a4").exit_code == 0
    expect read_file("week/sheet-9-01.svg") == page(1, 9, :sheet, :a4)
    expect read_file("week/key-9-01.svg") == page(1, 9, :key, :a4)
  })
}

test "two packs can be made in one folder at the same time" with scenarios {
  with_tool(() => check_concurrent("pack week --to 1 --seed 1", "pack week --to 1 --seed 2"))
}
