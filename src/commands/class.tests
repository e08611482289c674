import sim
import server/scenarios { CommandResult, check_concurrent, read_file, run_command, write_file }
import ../classes { TightLevel, roster_of, unseeded }
import ../command_line { Seed }
import ../tool { run_unread, with_tool }

fn run_class(contents: Str, arguments: Str) -> CommandResult {
  write_file("kids.txt", contents)
  run_command("class kids.txt {arguments}")
}

// Makes a class that has to succeed, and returns its list without the last line break.
fn class_list(contents: Str, arguments: Str) -> Text {
  outcome = run_class(contents, arguments)
  expect outcome == CommandResult { stdout: outcome.stdout } and outcome.stdout.ends_with("\n")
  outcome.stdout[..outcome.stdout.size - 1]
}

fn class_file(contents: Str, seed: ClassSeed, paper: Paper = :letter) -> Text {
  handouts = seating.deal(seating.reserve(roster.parse(contents)), seed)
  booklet.draw(handouts, "Follow Your Own Noodle, class {seed}", paper).html
}

fn has_folder(name: Str) -> Bool {
  scenarios.main_host().edit_disk(disk => disk.folders.has(name))
}

const kids = "Ada, 2\nBen, 2\nCleo, 1\nDev, 5\n"

// Making their puzzles takes minutes, so a test that waits for them runs out of time.
const slow_children = unseeded([10; 40])

// Saving and listing a class.

test "a class is saved as one file, which replaces an old one, and is then listed" with scenarios {
  set_time_limit(120s)
  with_tool(() => {
    write_file("week/class-7.html", "last week's")
    expect class_list(kids, "week --seed 7") == """
      Ada · Level 2 of 10 · 4 crossings · 72 cm of noodle · score 92 · seed 7000
      Ben · Level 2 of 10 · 4 crossings · 72 cm of noodle · score 92 · seed 7004
      Cleo · Level 1 of 10 · 2 crossings · 49 cm of noodle · score 59 · seed 7005
      Dev · Level 5 of 10 · 9 crossings · 112 cm of noodle · score 157 · seed 7006
      Saved class-7.html, 5 pages
      """

    expect read_file("week/class-7.html") == class_file(kids, 7)
  })
}

test "a seventh child's key goes on a second page" with scenarios {
  with_tool(() => {
    expect class_list("Ada,1\nBen,1\nCleo,1\nDev,1\nEli,1\nFay,1\nGus,1\n", "week --seed 0") == """
      Ada · Level 1 of 10 · 1 crossing · 50 cm of noodle · score 55 · seed 0
      Ben · Level 1 of 10 · 2 crossings · 49 cm of noodle · score 59 · seed 2
      Cleo · Level 1 of 10 · 1 crossing · 49 cm of noodle · score 54 · seed 4
      Dev · Level 1 of 10 · 2 crossings · 49 cm of noodle · score 59 · seed 7
      Eli · Level 1 of 10 · 1 crossing · 50 cm of noodle · score 55 · seed 8
      Fay · Level 1 of 10 · 2 crossings · 50 cm of noodle · score 60 · seed 10
      Gus · Level 1 of 10 · 1 crossing · 49 cm of noodle · score 54 · seed 11
      Saved class-0.html, 9 pages
      """

    expect has_folder("week")
  })
}

test "a class's random seed is in its file's name, and makes it again" with scenarios {
  with_tool(() => {
    list = run_class("Ada,1\n", "week").stdout
    (_, some(rest)) = list.cut_text("Saved class-") else panic("the list names the file")
    expect run_command("class kids.txt week --seed {rest.cut('.').0}").stdout == list
  })
}

test "a class whose list nobody reads is saved, and ends quietly with 141" with scenarios {
  with_tool(() => {
    write_file("kids.txt", "Ada,1\n")
    expect run_unread("class kids.txt week --seed 7") == CommandResult { exit_code: 141 }
    expect read_file("week/class-7.html") == class_file("Ada,1\n", 7)
  })
}

test "two classes can be made in one folder at the same time" with scenarios {
  with_tool(() => {
    write_file("a.txt", "Ada,1\n")
    write_file("b.txt", "Ben,1\n")
    check_concurrent("class a.txt week --seed 1", "class b.txt week --seed {each(1, 2)}")
  })
}

// Names.

test "a class can have the largest seed, A4 paper and names of any kind" with scenarios {
  set_time_limit(120s)
  long = "é".repeat(30)
  contents = "\u{feff}Zoë,3\r\n\r\n  Mary Jo ,  1 \r\nTom & <Jo>,4\r\n{long},2"
  with_tool(() => {
    expect class_list(contents, "a/week --seed 999999999 --paper a4") == """
      Zoë · Level 3 of 10 · 5 crossings · 74 cm of noodle · score 99 · seed 999999999000
      Mary Jo · Level 1 of 10 · 1 crossing · 49 cm of noodle · score 54 · seed 999999999004
      Tom & <Jo> · Level 4 of 10 · 7 crossings · 96 cm of noodle · score 131 · seed 999999999007
      {long} · Level 2 of 10 · 3 crossings · 71 cm of noodle · score 86 · seed 999999999010
      Saved class-999999999.html, 5 pages
      """

    expect read_file("a/week/class-999999999.html") == class_file(contents, 999_999_999, :a4)
  })
}

test "pasted characters that can't be seen change neither a class's list nor its file"
    with scenarios {
  set_time_limit(120s)
  half = "W".repeat(15)
  pasted: List<Text> = [
    "\u{202a}Jill\u{202c}, 1",
    "\u{a0}\u{200b}",
    "\u{a0}Ann\u{a0}Lee\u{3000},\u{a0}2\u{200e}, \u{202a}7004\u{202c}",
    "\u{feff}{half}\u{ad}{half},3\n",
  ]
  with_tool(() => {
    expect class_list(pasted.join("\n"), "week --seed 7") == """
      Jill · Level 1 of 10 · 2 crossings · 49 cm of noodle · score 59 · seed 7001
      Ann Lee · Level 2 of 10 · 4 crossings · 72 cm of noodle · score 92 · seed 7004
      {half}{half} · Level 3 of 10 · 6 crossings · 82 cm of noodle · score 112 · seed 7004
      Saved class-7.html, 4 pages
      """

    typed = "Jill,1\nAnn Lee,2,7004\n{half}{half},3\n"
    expect read_file("week/class-7.html") == class_file(typed, 7)
  })
}

test "names that read from right to left are listed as typed, with their joiners" with scenarios {
  with_tool(() => {
    expect class_list(
      "שרה כ.\u{200f}, 1\nمحمد ع., 1\nعلی\u{200c}رضا, 2\n",
      "week --seed 7 --paper a4",
    ) == """
      שרה כ. · Level 1 of 10 · 1 crossing · 49 cm of noodle · score 54 · seed 7000
      محمد ع. · Level 1 of 10 · 2 crossings · 49 cm of noodle · score 59 · seed 7001
      علی\u{200c}رضا · Level 2 of 10 · 3 crossings · 71 cm of noodle · score 86 · seed 7002
      Saved class-7.html, 4 pages
      """
  })
}

// Children with seeds.

test "a child with a seed has that puzzle again, in the usual place" with scenarios {
  set_time_limit(120s)
  with_tool(() => {
    expect class_list("Ada, 2\nBen, 2, 7004\nCleo, 1\nDev, 5\n", "week --seed 9") == """
      Ada · Level 2 of 10 · 4 crossings · 71 cm of noodle · score 91 · seed 9000
      Ben · Level 2 of 10 · 4 crossings · 72 cm of noodle · score 92 · seed 7004
      Cleo · Level 1 of 10 · 2 crossings · 48 cm of noodle · score 58 · seed 9001
      Dev · Level 5 of 10 · 10 crossings · 118 cm of noodle · score 168 · seed 9003
      Saved class-9.html, 5 pages
      """
  })
}

test "the first child without a seed starts at the class's first" with scenarios {
  set_time_limit(120s)
  with_tool(() => {
    expect class_list("Dev, 5, 7006\nAda, 2\nBen, 2\n", "week --seed 11") == """
      Dev · Level 5 of 10 · 9 crossings · 112 cm of noodle · score 157 · seed 7006
      Ada · Level 2 of 10 · 2 crossings · 71 cm of noodle · score 81 · seed 11000
      Ben · Level 2 of 10 · 4 crossings · 71 cm of noodle · score 91 · seed 11005
      Saved class-11.html, 4 pages
      """
  })
}

test "a roster from a spreadsheet can leave its seeds blank" with scenarios {
  with_tool(() => {
    expect class_list(
      "\u{feff}Ada,1,\r\nBen,3, \r\n\r\n Zoë , 2 ,  0 \r\n",
      "week --seed 11 --paper a4",
    ) == """
      Ada · Level 1 of 10 · 1 crossing · 50 cm of noodle · score 55 · seed 11000
      Ben · Level 3 of 10 · 5 crossings · 79 cm of noodle · score 104 · seed 11003
      Zoë · Level 2 of 10 · 3 crossings · 71 cm of noodle · score 86 · seed 0
      Saved class-11.html, 4 pages
      """
  })
}

test "a seed from the class's own range doesn't move the others on" with scenarios {
  with_tool(() => {
    expect class_list("Ada,2\nBen,2,15500\nCleo,3\n", "week --seed 15") == """
      Ada · Level 2 of 10 · 2 crossings · 71 cm of noodle · score 81 · seed 15000
      Ben · Level 2 of 10 · 4 crossings · 71 cm of noodle · score 91 · seed 15500
      Cleo · Level 3 of 10 · 5 crossings · 83 cm of noodle · score 108 · seed 15001
      Saved class-15.html, 4 pages
      """
  })
}

test "a child can have the largest seed" with scenarios {
  with_tool(() => {
    expect class_list("Ada,1,9223372036854775807\n", "week --seed 8") == """
      Ada · Level 1 of 10 · 2 crossings · 49 cm of noodle · score 59 · seed 9223372036854775807
      Saved class-8.html, 2 pages
      """
  })
}

test "children who aren't neighbors can have one seed, and names that are nearly alike"
    with scenarios {
  with_tool(() => {
    expect class_list("Emma,02,007004\n \t\nemma,1\nJo  B,2,7004\n", "week --seed 7") == """
      Emma · Level 2 of 10 · 4 crossings · 72 cm of noodle · score 92 · seed 7004
      emma · Level 1 of 10 · 2 crossings · 49 cm of noodle · score 59 · seed 7001
      Jo  B · Level 2 of 10 · 4 crossings · 72 cm of noodle · score 92 · seed 7004
      Saved class-7.html, 4 pages
      """
  })
}

test "earlier children make way for one with a seed" with scenarios {
  with_tool(() => {
    expect class_list("Ada, 2\nCleo, 2\nBen, 2, 7008\n", "week --seed 7") == """
      Ada · Level 2 of 10 · 3 crossings · 71 cm of noodle · score 86 · seed 7001
      Cleo · Level 2 of 10 · 3 crossings · 72 cm of noodle · score 87 · seed 7007
      Ben · Level 2 of 10 · 3 crossings · 71 cm of noodle · score 86 · seed 7008
      Saved class-7.html, 4 pages
      """
  })
}

test "a child at level 5 can sit between two whose seeds would clash" with scenarios {
  set_time_limit(120s)
  with_tool(() => {
    expect class_list("Ada, 2, 7000\nCleo, 2\nDev, 5\nEli, 1\nBen, 2, 7008\n", "week --seed 9")
      == """
        Ada · Level 2 of 10 · 4 crossings · 72 cm of noodle · score 92 · seed 7000
        Cleo · Level 2 of 10 · 2 crossings · 71 cm of noodle · score 81 · seed 9001
        Dev · Level 5 of 10 · 10 crossings · 120 cm of noodle · score 170 · seed 9014
        Eli · Level 1 of 10 · 2 crossings · 49 cm of noodle · score 59 · seed 9015
        Ben · Level 2 of 10 · 3 crossings · 71 cm of noodle · score 86 · seed 7008
        Saved class-9.html, 6 pages
        """
  })
}

// Refusals, in the order that they're reported.

test "a class's seed can't be above 999999999, though a sheet's can" with scenarios {
  with_tool(() => {
    expect run_class("Ada,2\n", "week --seed 1000000000") == CommandResult {
      exit_code: 2,
      stderr: "noodle: --seed can't be above 999999999 for a class (see --help)\n",
    }

    expect not has_folder("week")
    expect run_command("sheet --level 1 --seed 999999999999").exit_code == 0
  })
}

test "a roster that can't be read exits with 2" with scenarios {
  seed = each("", "--seed 7")
  with_tool(() => {
    expect run_command("class kids.txt week {seed}") == CommandResult {
      exit_code: 2,
      stderr: "noodle: can't read the roster: \"kids.txt\": no such file or folder\n",
    }

    expect not has_folder("week")
  })
}

test "a wrong roster exits with 2, and nothing is made or printed" with scenarios {
  bad_seed = "the seed isn't a whole number from 0 to 9223372036854775807"
  (contents, message) = each<(Text, Text)>(
    ("Ada,2\n\nBen,11\nCleo\n", "line 3: the level isn't a whole number from 1 to 10"),
    ("Emma,2\nBen,1\n Emma ,4\n", "line 3: an earlier child has the same name"),
    ("Ada,1\n\u{200b}\n\u{a0},1\n", "line 3: the name is missing"),
    ("\u{feff}Ada,1\nBen,2\n\u{feff}Ada\u{a0},1\n", "line 3: an earlier child has the same name"),
    (roster_of(unseeded([1; 41])), "line 41: a class can't have more than 40 children"),
    ("Ada,2,7000\n\nBen,2,seed 7004\n", "line 3: {bad_seed}"),
    ("Ada,2,7000\nBen,2,9223372036854775808\n", "line 2: {bad_seed}"),
    ("Ada,2,\nBen,2,7004,\n", "line 2: there are more than two commas, and a name can't have one"),
    ("\n", "the roster is empty"),
    ("\n \n", "the roster is empty"),
  )
  with_tool(() => {
    expect run_class(contents, "week --seed 7")
      == CommandResult { exit_code: 2, stderr: "noodle: {message}\n" }
    expect not has_folder("week")
  })
}

test "seeds that would let neighbors copy exit with 1, and nothing is made or printed"
    with scenarios {
  contents = each(
    "Ada,2,7004\nBen,2,7004\n",
    "Cleo,1\nAda,2,7000\nDev,3\nBen,2,7008\n",
    "Ada, 2, 7000\nCleo, 2\nBen, 2, 7008\n",
  )
  with_tool(() => {
    expect run_class(contents, "week --seed 8") == CommandResult {
      exit_code: 1,
      stderr: "noodle: Ada and Ben can't both keep their seeds, or two neighbors would share an answer; take one seed off, as moving a child only sometimes helps\n",
    }

    expect not has_folder("week")
  })
}

test "a clash at the end of a slow class is refused at once" with scenarios {
  with_tool(() => {
    outcome = run_class("{roster_of(slow_children[..38])}Ada,1,7000\nBen,1,7000\n", "week --seed 7")
    expect outcome.exit_code == 1 and outcome.stdout == "" and not has_folder("week")
    expect outcome.stderr.starts_with("noodle: Ada and Ben can't both keep their seeds")
  })
}

test "doing as each refusal first advises leads to a saved class" (lines: [(TightLevel, Seed); 4])
    with scenarios {
  set_time_limit(120s)
  with_tool(() => {
    var seeded: List<Int> = [0, 1, 2, 3]
    loop {
      rows = List.filled_by(4, seat => {
        seed: Text = if seeded.has(seat) { "{lines[seat].1}" } else { "" }
        "{seat},{lines[seat].0},{seed}\n"
      })

      outcome = run_class(rows.join(""), "week --seed 7")
      if outcome.exit_code == 0 { break }

      // Each child's name is their seat, and either of the two can give up a seed.
      (reason, some(advice)) = outcome.stderr.cut_text("; ") else panic("a refusal has advice")
      named = reason.words().filter_map(word => word.to_int())
      expect advice.starts_with("take one seed off")
      expect named.size == 2 and named.all(seat => seeded.has(seat))
      giver = sim.one_of(named)
      seeded.retain(seat => seat != giver)
    }

    expect read_file("week/class-7.html") is not none
  })
}

test "a bad roster and a clash are both reported before a file in the folder's place"
    with scenarios {
  slow_clash = "{roster_of(slow_children[..37])}Ada,1,7000\nBen,1,7000\n"
  (contents, exit_code, words) = each<(Text, Int, Str)>(
    ("{slow_clash}Cleo\n", 2, "line 40"),
    (slow_clash, 1, "Ada and Ben"),
    ("Cleo,1\nAda,2,7004\nBen,2,7004\n", 1, "Ada and Ben"),
  )
  with_tool(() => {
    outcome = run_class(contents, "kids.txt --seed 7")
    expect outcome.exit_code == exit_code and outcome.stdout == ""
    expect outcome.stderr.contains(words)
  })
}

test "a file in the folder's place is reported at once" with scenarios {
  folder = each("kids.txt", "kids.txt/week")
  with_tool(() => {
    expect run_class(roster_of(slow_children), "{folder} --seed 7") == CommandResult {
      exit_code: 3,
      stderr: "noodle: can't save class-7.html: \"{folder}\": it isn't a folder\n",
    }
  })
}

test "a class that can't be saved exits with 3, names its file and prints no list" with scenarios {
  obstacle = each("week", "week/class-7.html/note")
  with_tool(() => {
    write_file(obstacle, "in the way\n")
    outcome = run_class("Ada,2\n", "week --seed 7")
    expect outcome.exit_code == 3 and outcome.stdout == ""
    expect outcome.stderr.starts_with("noodle: can't save class-7.html: ")
  })
}
