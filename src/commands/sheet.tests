import server/scenarios { CommandResult, read_file, run_command }
import ../tool { page, with_tool }

test "a sheet or its key is printed or saved" with scenarios {
  with_tool(() => {
    expect run_command("sheet --seed 4") == CommandResult { stdout: page(3, 4, :sheet) }
    expect run_command("sheet --seed 7 -o sheet.svg") == CommandResult {}
    expect read_file("sheet.svg") == page(3, 7, :sheet)
    expect run_command("sheet --level 1 --seed 4 --key --paper a4 -o key.svg") == CommandResult {}
    expect read_file("key.svg") == page(1, 4, :key, :a4)
  })
}

test "a random seed is printed on the sheet, and makes it again" with scenarios {
  with_tool(() => {
    sheet = run_command("sheet --level 1").stdout
    (_, some(rest)) = sheet.cut_text("· seed ") else panic("the sheet has a seed")
    expect run_command("sheet --level 1 --seed {rest.cut('<').0}").stdout == sheet
  })
}

test "the level and the seed at the foot of a sheet give its key" with scenarios {
  (level, answers) = each((3, "1–A, 2–B, 3–C"), (5, "1–D, 2–A, 3–B, 4–C"))
  with_tool(() => {
    expect run_command("sheet --key --level {level} --seed 7 -o key.svg") == CommandResult {}
    expect read_file("key.svg") is some(key) and key.contains(">{answers}<")
  })
}

test "a key is refused without both the level and the seed of its sheet" with scenarios {
  given = each("--seed 7", "--level 5", "--level 3", "")
  out = each("", "-o key.svg")
  with_tool(() => {
    expect run_command("sheet --key {given} {out}") == CommandResult {
      exit_code: 2,
      stderr: "noodle: --key needs the --level and the --seed from the foot of its sheet (see --help)\n",
    }

    expect read_file("key.svg") is none
  })
}

test "a file that can't be saved exits with 3" with scenarios {
  seed = each("", "--seed 7")
  with_tool(() => {
    expect run_command("sheet --level 1 {seed} -o none/sheet.svg") == CommandResult {
      exit_code: 3,
      stderr: "noodle: \"none/sheet.svg\": no such file or folder\n",
    }
  })
}
