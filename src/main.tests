// The command line as a whole. Each command has its own tests in commands/.
import server/scenarios { run_command }
import ./tool { with_tool }

test "a wrong command line exits with 2, and prints no picture" with scenarios {
  arguments = each(
    "",
    "sheet --level 0",
    "sheet --level 11",
    "sheet --seed -1",
    "sheet --paper a3",
    "sheet --key",
    "pack",
    "pack week --from 3 --to 2",
    "class",
    "class kids.txt",
  )
  with_tool(() => {
    outcome = run_command(arguments)
    expect outcome.exit_code == 2 and outcome.stdout == "" and outcome.stderr != ""
  })
}

test "the help says what a key needs" with scenarios {
  with_tool(() => {
    help = run_command("sheet --help").stdout
    expect help.contains("needs --level and --seed from the foot of its sheet")
  })
}

test "the help has an example of a class" with scenarios {
  with_tool(() => {
    help = run_command(each("--help", "class --help")).stdout
    expect help.contains("class kids.txt week") and help.contains("Mary Jo, 2")
    expect help.contains("Ben, 2, 7004")
  })
}
