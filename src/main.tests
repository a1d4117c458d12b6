// These tests run the real main on a simulated machine.
import server/scenarios {
  CommandResult, check_concurrent, read_file, remove_file, run_command, write_file,
}
import ./carve
import ./command { expect_refusal, files_in, refusal_of, saved, tiny, too_tight, with_tool }
import ./guessing

test "it saves the usual puzzle on two sheets, with its answer" with scenarios {
  with_tool(() => {
    found = "Puzzle 7: just 1 of 1,728 settings makes 20 on every spoke.\n"
    expect run_command("new/toy --seed 7")
      == CommandResult { stdout: found + "Saved discs-1.svg, discs-2.svg, answer.svg\n" }
    expect saved("new/toy/discs-1.svg").contains(">Disc 1 of 4<")
    expect saved("new/toy/discs-2.svg").contains(">Disc 4 of 4<")
    expect saved("new/toy/answer.svg").contains(">The answer to puzzle 7<")
  })
}

// Returns the letter that each caption on the answer sheet gives, from disc 2 upward.
fn letters_in(answer: Str) -> Text {
  answer.split_text(">arrow to ").list()[1..].map(rest => rest.cut('<').0).join(" ")
}

test "the answer gives a letter for each upper disc's arrow" with scenarios {
  (options, found, sheets, letters) = each(
    (
      "--seed 7",
      "Puzzle 7: just 1 of 1,728 settings makes 20",
      "discs-1.svg, discs-2.svg",
      "D F M",
    ),
    (
      "--seed 1 --discs 3 --rings 3 --spokes 6 --no-windows",
      "Puzzle 1: just 1 of 36 settings makes 15",
      "discs-1.svg",
      "D D",
    ),
    (
      "--seed 1 --discs 6 --rings 3 --spokes 8",
      "Puzzle 1: just 1 of 32,768 settings makes 15",
      "discs-1.svg, discs-2.svg",
      "C D F D E",
    ),
    (
      "--seed 1 --discs 5 --spokes 6 --target 7",
      "Puzzle 1: just 1 of 1,296 settings makes 7",
      "discs-1.svg, discs-2.svg",
      "D B D B",
    ),
    (
      "--seed 1 --target 5",
      "Puzzle 1: just 1 of 1,728 settings makes 5",
      "discs-1.svg, discs-2.svg",
      "B C H",
    ),
  )

  with_tool(() => {
    expect run_command("toy {options}")
      == CommandResult { stdout: "{found} on every spoke.\nSaved {sheets}, answer.svg\n" }
    expect letters_in(saved("toy/answer.svg")) == letters
    expect not saved("toy/answer.svg").contains("clockwise")
  })
}

test "the options in the footer make the same puzzle again" with scenarios {
  options =
    each("", "--hint", "--discs 3 --rings 2 --spokes 7 --low 5 --high 30 --target 40 --no-windows")

  with_tool(() => {
    expect run_command("first {options}").exit_code == 0
    first = saved("first/discs-1.svg")
    (_, some(footer)) = first.cut_text("Made with ") else panic("no footer")
    expect run_command("second {footer.cut('<').0}").exit_code == 0
    expect saved("second/discs-1.svg") == first
  })
}

test "without a seed, each run makes a new puzzle" with scenarios {
  with_tool(() => {
    expect run_command("first").exit_code == 0 and run_command("second").exit_code == 0
    expect saved("first/discs-1.svg") != saved("second/discs-1.svg")
  })
}

test "a smaller puzzle leaves no sheet of the last one, and other files are kept" with scenarios {
  with_tool(() => {
    expect run_command("toy --seed 1").exit_code == 0
    expect run_command("toy --seed 2 --discs 2 --rings 2").exit_code == 0
    expect saved("toy/discs-1.svg").contains(">Puzzle 2<")
    expect read_file("toy/discs-2.svg") is none
    expect saved("toy/notes.txt") == "mine"
  })
}

test "saving removes all six sheets that a puzzle could have, and no look-alike" with scenarios {
  with_tool(() => {
    for number in 0..=7 { write_file("toy/discs-{number}.svg", "old") }
    expect run_command("toy --seed 2 --discs 2 --rings 2").exit_code == 0
    expect [0, 1, 2, 3, 4, 5, 6, 7].filter(number => read_file("toy/discs-{number}.svg") == "old")
      == [0, 7]
  })
}

test "saving removes any file that a stock could have, and no look-alike" with scenarios {
  removed = "toys-0001.svg toys-0042.svg toys-1000.svg toys.html answers-2.svg answers-5.svg"
  kept = "toys-0000.svg toys-1001.svg toys-1.svg toys-0001.svg.bak toys.htm answers-0.svg "
    + "answers-6.svg answers-01.svg"
  with_tool(() => {
    for name in "{removed} {kept}".words() { write_file("toy/{name}", "old") }
    expect run_command("toy --seed 2 --discs 2 --rings 2").exit_code == 0
    for name in removed.words() { expect read_file("toy/{name}") is none }
    for name in kept.words() { expect saved("toy/{name}") == "old" }
  })
}

test "saving removes the hidden file that a killed run left, and nobody else's" with scenarios {
  (name, is_kept) = each(
    (".toys-0226.svg.e54b6fc54758d70d.saving~", false),
    (".notes.txt.e54b6fc54758d70d.saving~", true),
    (".toys.html.swp", true),
  )

  with_tool(() => {
    write_file("toy/{name}", "old")
    expect run_command("toy --seed 2 --discs 2 --rings 2").exit_code == 0
    expect (read_file("toy/{name}") is not none) == is_kept
  })
}

test "two runs at once don't mix their puzzles" with scenarios {
  with_tool(
    () => check_concurrent("toy --seed 1 --discs 2 --rings 5 --spokes 4", "toy --seed 2 {tiny}")
  )
}

test "options out of range are refused" with scenarios {
  (options, complaint) = each(
    ("--discs 1", "--discs"),
    ("--discs 7", "--discs"),
    ("--rings 7", "--rings"),
    ("--spokes 3", "--spokes"),
    ("--high 100", "--high"),
    ("--seed -1", "--seed"),
    ("--low 9", "--low has to be below --high"),
    ("--target 4", "--target has to be from 5 to 35"),
    ("--target 36", "--target has to be from 5 to 35"),
  )

  with_tool(() => expect_refusal("toy {options}", 2, complaint))
}

test "five or six discs need a target well inside the possible totals" with scenarios {
  (options, complaint) = each(
    ("--discs 6 --rings 3 --spokes 5 --target 4 --no-windows", "--target has to be from 6 to 24"),
    ("--discs 5 --target 34", "--target has to be from 7 to 33"),
    ("--discs 5 --target 6", "--target has to be from 7 to 33"),
    ("--discs 5 --rings 2 --high 4 --target 6", "--target has to be from 5 to 5"),
    ("--discs 5 --high 2", "5 discs need a wider range or more rings"),
    ("--discs 6 --rings 5 --high 2 --target 8", "6 discs need a wider range or more rings"),
  )

  with_tool(() => {
    expect run_command("toy --seed 2").exit_code == 0
    expect_refusal("toy --seed 1 {options}", 2, complaint)
  })
}

// Sizes tell the most with many discs, few rings, five spokes and the most extreme target that the
// command allows. A slight skew remains, so the answer needn't be right in the middle.
test "no recipe lets sizes put the answer among the first guesses" with scenarios {
  set_time_limit(120s)
  (discs, rings) = (DiscCount(each(4..=6)), RingCount(each(2..=4)))
  openings = each(carve.Openings.all)
  (extreme, inward) = each((rings, 1), (9 * rings, -1))
  with_tool(() => {
    goal = Goal { rings, low: 1, high: 9, target: extreme }
    var recipe = Recipe { seed: 0, discs, spokes: 5, goal, openings }
    while run_command("toy {sheets.options_for(recipe)}").exit_code == 2 {
      recipe.goal.target += inward
    }

    toys =
      List.filled_by(300, seed => Recipe { ..recipe, seed: u32(seed) }).filter_map(puzzle.design)
    expect guessing.median_place(toys) > 1.0 / 6.0
  })
}

test "when no design has one answer, it says so and keeps the last puzzle" with scenarios {
  with_tool(() => {
    expect run_command("toy --seed 1").exit_code == 0
    expect_refusal("toy --seed 1 {too_tight}", 1, "had just one answer")
    expect saved("toy/discs-1.svg").contains(">Puzzle 1<")
  })
}

test "a folder that can't be made is reported" with scenarios {
  with_tool(() => expect_refusal("toy/notes.txt", 3, "notes.txt"))
}

test "a stock takes a puzzle's place, but a puzzle doesn't take a stock's" with scenarios {
  with_tool(() => {
    expect run_command("toy --seed 1").exit_code == 0
    expect run_command("toy --seed 7 --count 3") == CommandResult {
      stdout: "Puzzles 7 to 9: in each, just 1 of 1,728 settings makes 20 on every spoke.\n"
        + "Saved 3 toys on 5 sheets, toys.html, answers-1.svg\n",
    }

    expect files_in("toy").keys().join(" ")
      == "answers-1.svg notes.txt "
        + "toys-0001.svg toys-0002.svg toys-0003.svg toys-0004.svg toys-0005.svg toys.html"

    expect_refusal("toy --seed 8", 3, "holds a stock")
    expect saved("toy/notes.txt") == "mine"
  })
}

test "a puzzle takes an unfinished stock's place" with scenarios {
  with_tool(() => {
    for name in ["toys-0001.svg", "answers-2.svg"] { write_file("toy/{name}", "unfinished\n") }
    expect run_command("toy --seed 8 --hint") == CommandResult {
      stdout: "Puzzle 8: just 1 of 1,728 settings makes 20 on every spoke.\n"
        + "Hint: blue disc (2nd lowest), arrow to L\nSaved discs-1.svg, discs-2.svg, answer.svg\n",
    }

    expect files_in("toy").keys() == ["answer.svg", "discs-1.svg", "discs-2.svg", "notes.txt"]
  })
}

test "a wrong option or a failed design is reported before a stock in the folder" with scenarios {
  (options, exit_code, complaint) = each(
    ("--discs 2 --hint", 2, "3 or more discs"),
    ("--target 4", 2, "--target has to be from 5 to 35"),
    ("{too_tight}", 1, "had just one answer"),
  )

  with_tool(() => {
    write_file("toy/answers-1.svg", "a key\n")
    message = refusal_of("toy --seed 1 {options}", exit_code)
    expect message.contains(complaint) and not message.contains("holds a stock")
  })
}

test "getting one toy's answer back leaves its stock as it was" with scenarios {
  with_tool(() => {
    expect run_command("day --seed 1 --count 41") == CommandResult {
      stdout: "Puzzles 1 to 41: in each, just 1 of 1,728 settings makes 20 on every spoke.\n"
        + "Saved 41 toys on 62 sheets, toys.html, answers-1.svg, answers-2.svg\n",
    }

    for options in ["--seed 8", "--seed 8 --hint"] {
      expect refusal_of("day {options}", 3)
        == "number-rings: day holds a stock, so use another folder\n"
    }

    before = files_in("day")
    expect run_command("day/lost --seed 8") == CommandResult {
      stdout: "Puzzle 8: just 1 of 1,728 settings makes 20 on every spoke.\n"
        + "Saved discs-1.svg, discs-2.svg, answer.svg\n",
    }

    expect letters_in(saved("day/lost/answer.svg")) == "L L L" and files_in("day") == before

    expect run_command("day --seed 20 --count 2") == CommandResult {
      stdout: "Puzzles 20 to 21: in each, just 1 of 1,728 settings makes 20 on every spoke.\n"
        + "Saved 2 toys on 3 sheets, toys.html, answers-1.svg\n",
    }

    expect files_in("day").keys().join(" ")
      == "answers-1.svg toys-0001.svg toys-0002.svg toys-0003.svg toys.html"
  })
}

test "a stock's output names its toys, the numbers passed over and its files" with scenarios {
  set_time_limit(120s)
  (options, found, passed_over, names) = each(
    (
      "--seed 1 --count 100",
      "1 to 101: in each, just 1 of 1,728 settings makes 20",
      "57",
      "100 toys on 150 sheets, toys.html, answers-1.svg, answers-2.svg, answers-3.svg",
    ),
    (
      "--seed 1 --count 25 --discs 3 --rings 3 --spokes 6 --no-windows",
      "1 to 39: in each, just 1 of 36 settings makes 15",
      "11, 16, 18, 19, 20, 22, 23, 26, 27, 28, 29, 30, 35, 37",
      "25 toys on 25 sheets, toys.html, answers-1.svg",
    ),
    (
      "--seed 4294967295 --count 2 {tiny}",
      "4294967295 to 1: in each, just 1 of 4 settings makes 10",
      "0",
      "2 toys on 1 sheet, toys.html, answers-1.svg",
    ),
    (
      "--seed 1 --count 3 {too_tight}",
      "4 to 8: in each, just 1 of 3,125 settings makes 5",
      "1, 2, 3, 6, 7",
      "3 toys on 3 sheets, toys.html, answers-1.svg",
    ),
  )

  with_tool(() => {
    expect run_command("toy {options}") == CommandResult {
      stdout: "Puzzles {found} on every spoke.\nPassed over {passed_over}\nSaved {names}\n",
    }
  })
}

test "a wrong count, or giving up, leaves the folder as it was" with scenarios {
  easy = "--discs 3 --rings 3 --spokes 6 --no-windows"
  (options, exit_code, complaint) = each(
    ("--seed 1 --count 26 {easy}", 2, "--count has to be from 2 to 25 (see --help)"),
    ("--seed 1 --count 1 {easy}", 2, "--count has to be from 2 to 25 (see --help)"),
    ("--seed 1 --count 1", 2, "--count has to be from 2 to 200 (see --help)"),
    ("--count 201", 2, "--count has to be from 2 to 200 (see --help)"),
    ("--count -3", 2, "--count has to be from 2 to 200 (see --help)"),
    ("--count 2.5", 2, "--count has to be from 2 to 200 (see --help)"),
    ("--count 99999999999999999999", 2, "--count has to be from 2 to 200 (see --help)"),
    ("--seed 35078 --count 23 --discs 2 --rings 2 --spokes 24", 1, "100 numbers in a row"),
  )

  with_tool(() => {
    expect run_command("toy --seed 2 --count 3 {tiny}").exit_code == 0
    expect_refusal("toy {options}", exit_code, complaint)
  })
}

test "without a seed a stock is new, and its key's footer makes it again" with scenarios {
  hint = each("", " --hint")
  with_tool(() => {
    for folder in ["first", "other"] {
      expect run_command("{folder} --count 3 --spokes 5 --high 7 --no-windows{hint}").exit_code == 0
    }

    key = saved("first/answers-1.svg")
    (_, some(footer)) = key.cut_text("Made with ") else panic("no footer")
    expect run_command("again {footer.cut('<').0}").exit_code == 0
    expect files_in("again") == files_in("first") and files_in("other") != files_in("first")
  })
}

// A run that's killed may leave a hidden part of the file that it was saving.
fn visible_files_in(folder: Str) -> Map<Text, Text> {
  var files = files_in(folder)
  files.retain((name, _) => not name.starts_with("."))
  files
}

test "whatever stops a save, no runs are mixed and no answer lacks a sheet" with scenarios {
  set_time_limit(120s)
  two_sheets = "--discs 2 --rings 5 --spokes 4"
  (old_run, is_finished, new_run, new_files) = each(
    ("--seed 1 {two_sheets}", true, "--seed 2 {two_sheets}", 3),
    ("--seed 1 --count 3 {tiny}", true, "--seed 20 --count 2 {tiny}", 3),
    ("--seed 1 --count 3 {tiny}", false, "--seed 20 {tiny}", 2),
    ("--seed 1 {tiny}", true, "--seed 20 --count 3 {tiny}", 4),
  )

  with_tool(() => {
    expect run_command("toy {old_run}").exit_code == 0
    if not is_finished { remove_file("toy/answers-1.svg") }

    expect run_command("spare {new_run}").exit_code == 0 and files_in("spare").size == new_files
    write_file("spare/notes.txt", "mine")
    (before, after) = (files_in("toy"), files_in("spare"))

    exit_code = simulate(() => run_command("toy {new_run}").exit_code)
    left = visible_files_in("toy")
    expect left.all((name, contents) => before.get(name) == contents)
      or left.all((name, contents) => after.get(name) == contents)
    expect not (left.has("answers-1.svg") or left.has("answer.svg"))
      or left == before
      or left == after
    expect exit_code != 0 or left == after
    expect saved("toy/notes.txt") == "mine"

    // The next run clears up after it.
    expect run_command("toy {new_run}").exit_code == 0 and files_in("toy") == after
  })
}

test "whatever stops a run for one toy, a finished stock is left as it was" with scenarios {
  with_tool(() => {
    expect run_command("toy --seed 1 --count 3 {tiny}").exit_code == 0
    before = files_in("toy")
    exit_code = simulate(() => run_command("toy --seed 20 {tiny}").exit_code)
    expect exit_code != 0 and files_in("toy") == before
  })
}

test "a key's first page is saved last" {
  page: Html = "<svg></svg>"
  expect files_of_stock([page], [page, page, page]).map(file => file.name)
    == ["toys-0001.svg", "toys.html", "answers-3.svg", "answers-2.svg", "answers-1.svg"]
}

test "two runs at once don't mix a stock with another, or with a puzzle" with scenarios {
  other = each("--seed 20 --count 2", "--seed 20")
  with_tool(() => check_concurrent("toy --seed 1 --count 3 {tiny}", "toy {other} {tiny}"))
}

test "a stock that's finished while one toy is being made is kept" with scenarios {
  with_tool(() => check_concurrent("toy --seed 20 {tiny}", "toy --seed 1 --count 3 {tiny}"))
}

test "a hint is told just before what was saved" with scenarios {
  (options, found, letter, names) = each(
    ("--seed 7 --hint", "7: just 1 of 1,728 settings makes 20", 'D', "discs-1.svg, discs-2.svg"),
    (
      "--hint --seed 2 --discs 3 --rings 3 --spokes 6 --no-windows",
      "2: just 1 of 36 settings makes 15",
      'F',
      "discs-1.svg",
    ),
    (
      "--seed 14 --rings 2 --spokes 24 --high 20 --hint",
      "14: just 1 of 13,824 settings makes 21",
      'Z',
      "discs-1.svg",
    ),
    (
      "--seed 5 --discs 6 --rings 3 --spokes 8 --hint",
      "5: just 1 of 32,768 settings makes 15",
      'H',
      "discs-1.svg, discs-2.svg",
    ),
    (
      "--seed 3 --discs 6 --rings 2 --spokes 4 --low 0 --high 99 --target 100 --hint",
      "3: just 1 of 1,024 settings makes 100",
      'A',
      "discs-1.svg",
    ),
  )

  with_tool(() => {
    expect run_command("toy {options}") == CommandResult {
      stdout: "Puzzle {found} on every spoke.\n"
        + "Hint: blue disc (2nd lowest), arrow to {Char(letter)}\n"
        + "Saved {names}, answer.svg\n",
    }
  })
}

test "a stock says that each toy has a hint, after the numbers passed over" with scenarios {
  (options, found, toys) = each(
    (
      "--seed 7 --count 3",
      "7 to 9: in each, just 1 of 1,728 settings makes 20 on every spoke.",
      "3 toys on 5 sheets",
    ),
    (
      "--seed 1 --count 12 --discs 3 --rings 3 --spokes 6 --no-windows",
      "1 to 13: in each, just 1 of 36 settings makes 15 on every spoke.\nPassed over 11",
      "12 toys on 12 sheets",
    ),
  )

  with_tool(() => {
    expect run_command("toy {options} --hint") == CommandResult {
      stdout: "Puzzles {found}\nEach toy has its own hint.\n"
        + "Saved {toys}, toys.html, answers-1.svg\n",
    }
  })
}

test "a run without a hint leaves none in the folder" with scenarios {
  (earlier, later, output) = each(
    (
      "--seed 7 --hint",
      "--seed 8",
      "Puzzle 8: just 1 of 1,728 settings makes 20 on every spoke.\n"
        + "Saved discs-1.svg, discs-2.svg, answer.svg\n",
    ),
    (
      "--seed 7 --count 3 --hint",
      "--seed 8 --count 2",
      "Puzzles 8 to 9: in each, just 1 of 1,728 settings makes 20 on every spoke.\n"
        + "Saved 2 toys on 3 sheets, toys.html, answers-1.svg\n",
    ),
  )

  with_tool(() => {
    expect run_command("toy {earlier}").exit_code == 0
    expect run_command("toy {later}") == CommandResult { stdout: output }
    write_file("fresh/notes.txt", "mine")
    expect run_command("fresh {later}").exit_code == 0 and files_in("toy") == files_in("fresh")
    expect not files_in("toy").any((_, page) => page.contains(">:<") or page.contains("--hint"))
  })
}

test "a run that fails prints no hint, and keeps its exit code" with scenarios {
  (arguments, exit_code, complaint) = each(
    ("toy --seed 1 {too_tight}", 1, "just one answer"),
    ("toy --target 4", 2, "--target has to be from 5 to 35"),
    ("toy --count 1", 2, "--count has to be from 2 to 200"),
    ("toy/notes.txt", 3, "notes.txt"),
    ("toy/notes.txt --count 2", 3, "notes.txt"),
  )

  with_tool(() => expect_refusal("{arguments} --hint", exit_code, complaint))
}

test "two discs get no hint, since it would be their whole answer" with scenarios {
  options = each("--discs 2", "{tiny} --count 3")
  with_tool(() => {
    expect run_command("toy --seed 1 {options}").exit_code == 0
    expect_refusal("toy --seed 2 {options} --hint", 2, "--hint needs 3 or more discs")
  })
}

test "the help lists --hint, which takes no value" with scenarios {
  with_tool(() => {
    expect run_command("--help").stdout.contains("\n  --hint  ")
    expect not run_command("--help").stdout.contains("blue arrow")
    expect run_command("toy --hint=D").exit_code == 2
  })
}
