import server/scenarios { CommandResult, check_concurrent, read_file, run_command, write_file }
import ../tool { page, run_unread, with_tool }

test "a pack has the same sheets and keys as the sheet command" with scenarios {
  with_tool(() => {
    captions = [2, 3].map(level => picture.caption(maker.make(level, 9), 9) + "\n")
    expect run_command("pack class/week --from 2 --to 3 --seed 9")
      == CommandResult { stdout: captions.join("") }
    for level in 2..=3 {
      expect read_file("class/week/sheet-9-0{level}.svg") == page(level, 9, :sheet)
      expect read_file("class/week/key-9-0{level}.svg") == page(level, 9, :key)
    }

    expect read_file("class/week/sheet-9-01.svg") is none
    expect read_file("class/week/sheet-9-04.svg") is none
  })
}

test "a pack is on the paper that was asked for" with scenarios {
  with_tool(() => {
    expect run_command("pack week --to 1 --seed 9 --paper a4").exit_code == 0
    expect read_file("week/sheet-9-01.svg") == page(1, 9, :sheet, :a4)
    expect read_file("week/key-9-01.svg") == page(1, 9, :key, :a4)
  })
}

test "a pack goes up to level 10 unless it's told otherwise" with scenarios {
  set_time_limit(120s)
  with_tool(() => {
    expect run_command("pack term/week --seed 42 --from 10 --paper a4") == CommandResult {
      stdout: "Level 10 of 10 · 30 crossings · 187 cm of noodle · score 337 · seed 42\n",
    }
  })
}

test "two packs can be made in one folder at the same time" with scenarios {
  with_tool(() => check_concurrent("pack week --to 1 --seed 1", "pack week --to 1 --seed 2"))
}

test "a pack's first level can't be above its last" with scenarios {
  with_tool(() => {
    expect run_command("pack week --seed 7 --from 3 --to 2")
      == CommandResult { exit_code: 2, stderr: "noodle: --from is above --to (see --help)\n" }
  })
}

test "a pack exits with 3 if its folder or one of its pages can't be saved" with scenarios {
  obstacle = each("week", "week/key-9-01.svg/note")
  with_tool(() => {
    write_file(obstacle, "")
    outcome = run_command("pack week --to 1 --seed 9")
    expect outcome.exit_code == 3 and outcome.stdout == "" and outcome.stderr.contains("week")
  })
}

test "a page that can't be saved stops a pack there, whether or not its list is read"
    with scenarios {
  arguments = "pack week --to 3 --seed 7"
  (is_read, stdout) =
    each((true, "Level 1 of 10 · 2 crossings · 49 cm of noodle · score 59 · seed 7\n"), (false, ""))
  with_tool(() => {
    write_file("week/key-7-02.svg/note", "in the way\n")
    outcome = if is_read { run_command(arguments) } else { run_unread(arguments) }
    expect outcome.exit_code == 3 and outcome.stdout == stdout
    expect outcome.stderr.lines().size == 1 and outcome.stderr.contains("key-7-02.svg")
    expect read_file("week/sheet-7-02.svg") == page(2, 7, :sheet)
    expect read_file("week/sheet-7-03.svg") is none
  })
}

test "a pack whose list nobody reads is saved whole, and ends quietly with 141" with scenarios {
  with_tool(() => {
    expect run_unread("pack week --to 3 --seed 7") == CommandResult { exit_code: 141 }
    for level in 1..=3 {
      expect read_file("week/sheet-7-0{level}.svg") == page(level, 7, :sheet)
      expect read_file("week/key-7-0{level}.svg") == page(level, 7, :key)
    }
  })
}
