// These tests run the real main on a simulated machine.
import server/scenarios { CommandResult, run_command, write_file }
import ./carve
import ./command { expect_refusal, files_in, letters_in, saved, tiny, too_tight, with_tool }
import ./guessing

test "it saves the usual puzzle on two sheets, with its answer" with scenarios {
  with_tool(() => {
    found = "Puzzle 7: just 1 of 1,728 settings makes 20 on every spoke.\n"
    expect run_command("new/toy --seed 7")
      == CommandResult { stdout: found + "Saved discs-1.svg, discs-2.svg, answer.svg\n" }
    expect saved("new/toy/discs-1.svg").contains(">Disc 1 of 4<")
    expect saved("new/toy/discs-2.svg").contains(">Disc 4 of 4<")
    expect saved("new/toy/answer.svg").contains(">The answer to puzzle 7<")
  })
}

test "the answer gives a letter for each upper disc's arrow" with scenarios {
  (options, found, sheets, letters) = each(
    (
      "--seed 7",
      "Puzzle 7: just 1 of 1,728 settings makes 20",
      "discs-1.svg, discs-2.svg",
      "D F M",
    ),
    (
      "--seed 1 --discs 3 --rings 3 --spokes 6 --no-windows",
      "Puzzle 1: just 1 of 36 settings makes 15",
      "discs-1.svg",
      "D D",
    ),
    (
      "--seed 1 --discs 6 --rings 3 --spokes 8",
      "Puzzle 1: just 1 of 32,768 settings makes 15",
      "discs-1.svg, discs-2.svg",
      "C D F D E",
    ),
    (
      "--seed 1 --discs 5 --spokes 6 --target 7",
      "Puzzle 1: just 1 of 1,296 settings makes 7",
      "discs-1.svg, discs-2.svg",
      "D B D B",
    ),
    (
      "--seed 1 --target 5",
      "Puzzle 1: just 1 of 1,728 settings makes 5",
      "discs-1.svg, discs-2.svg",
      "B C H",
    ),
  )

  with_tool(() => {
    expect run_command("toy {options}")
      == CommandResult { stdout: "{found} on every spoke.\nSaved {sheets}, answer.svg\n" }
    expect letters_in(saved("toy/answer.svg")) == letters
    expect not saved("toy/answer.svg").contains("clockwise")
  })
}

test "the options in the footer make the same puzzle again" with scenarios {
  options =
    each("", "--hint", "--discs 3 --rings 2 --spokes 7 --low 5 --high 30 --target 40 --no-windows")

  with_tool(() => {
    expect run_command("first {options}").exit_code == 0
    first = saved("first/discs-1.svg")
    (_, some(footer)) = first.cut_text("Made with ") else panic("no footer")
    expect run_command("second {footer.cut('<').0}").exit_code == 0
    expect saved("second/discs-1.svg") == first
  })
}

test "without a seed, each run makes a new puzzle" with scenarios {
  with_tool(() => {
    expect run_command("first").exit_code == 0 and run_command("second").exit_code == 0
    expect saved("first/discs-1.svg") != saved("second/discs-1.svg")
  })
}

test "options out of range are refused" with scenarios {
  (options, complaint) = each(
    ("--discs 1", "--discs"),
    ("--discs 7", "--discs"),
    ("--rings 7", "--rings"),
    ("--spokes 3", "--spokes"),
    ("--high 100", "--high"),
    ("--seed -1", "--seed"),
    ("--low 9", "--low has to be below --high"),
    ("--target 4", "--target has to be from 5 to 35"),
    ("--target 36", "--target has to be from 5 to 35"),
  )

  with_tool(() => expect_refusal("toy {options}", 2, complaint))
}

test "five or six discs need a target well inside the possible totals" with scenarios {
  (options, complaint) = each(
    ("--discs 6 --rings 3 --spokes 5 --target 4 --no-windows", "--target has to be from 6 to 24"),
    ("--discs 5 --target 34", "--target has to be from 7 to 33"),
    ("--discs 5 --target 6", "--target has to be from 7 to 33"),
    ("--discs 5 --rings 2 --high 4 --target 6", "--target has to be from 5 to 5"),
    ("--discs 5 --high 2", "5 discs need a wider range or more rings"),
    ("--discs 6 --rings 5 --high 2 --target 8", "6 discs need a wider range or more rings"),
  )

  with_tool(() => {
    expect run_command("toy --seed 2").exit_code == 0
    expect_refusal("toy --seed 1 {options}", 2, complaint)
  })
}

// Sizes tell the most with many discs, few rings, five spokes and the most extreme target that the
// command allows. A slight skew remains, so the answer needn't be right in the middle.
test "no recipe lets sizes put the answer among the first guesses" with scenarios {
  set_time_limit(120s)
  (discs, rings) = (DiscCount(each(4..=6)), RingCount(each(2..=4)))
  openings = each(carve.Openings.all)
  (extreme, inward) = each((rings, 1), (9 * rings, -1))
  with_tool(() => {
    goal = Goal { rings, low: 1, high: 9, target: extreme }
    var recipe = Recipe { seed: 0, discs, spokes: 5, goal, openings }
    while run_command("toy {sheets.options_for(recipe)}").exit_code == 2 {
      recipe.goal.target += inward
    }

    toys =
      List.filled_by(300, seed => Recipe { ..recipe, seed: u32(seed) }).filter_map(puzzle.design)
    expect guessing.median_place(toys) > 1.0 / 6.0
  })
}

test "when no design has one answer, it says so and keeps the last puzzle" with scenarios {
  with_tool(() => {
    expect run_command("toy --seed 1").exit_code == 0
    expect_refusal("toy --seed 1 {too_tight}", 1, "had just one answer")
    expect saved("toy/discs-1.svg").contains(">Puzzle 1<")
  })
}

test "a stock's output names its toys, the numbers passed over and its files" with scenarios {
  set_time_limit(120s)
  (options, found, passed_over, names) = each(
    (
      "--seed 1 --count 100",
      "1 to 101: in each, just 1 of 1,728 settings makes 20",
      "57",
      "100 toys on 150 sheets, toys.html, answers-1.svg, answers-2.svg, answers-3.svg",
    ),
    (
      "--seed 1 --count 25 --discs 3 --rings 3 --spokes 6 --no-windows",
      "1 to 39: in each, just 1 of 36 settings makes 15",
      "11, 16, 18, 19, 20, 22, 23, 26, 27, 28, 29, 30, 35, 37",
      "25 toys on 25 sheets, toys.html, answers-1.svg",
    ),
    (
      "--seed 4294967295 --count 2 {tiny}",
      "4294967295 to 1: in each, just 1 of 4 settings makes 10",
      "0",
      "2 toys on 1 sheet, toys.html, answers-1.svg",
    ),
    (
      "--seed 1 --count 3 {too_tight}",
      "4 to 8: in each, just 1 of 3,125 settings makes 5",
      "1, 2, 3, 6, 7",
      "3 toys on 3 sheets, toys.html, answers-1.svg",
    ),
  )

  with_tool(() => {
    expect run_command("toy {options}") == CommandResult {
      stdout: "Puzzles {found} on every spoke.\nPassed over {passed_over}\nSaved {names}\n",
    }
  })
}

test "a wrong count, or giving up, leaves the folder as it was" with scenarios {
  easy = "--discs 3 --rings 3 --spokes 6 --no-windows"
  (options, exit_code, complaint) = each(
    ("--seed 1 --count 26 {easy}", 2, "--count has to be from 2 to 25 (see --help)"),
    ("--seed 1 --count 1 {easy}", 2, "--count has to be from 2 to 25 (see --help)"),
    ("--seed 1 --count 1", 2, "--count has to be from 2 to 200 (see --help)"),
    ("--count 201", 2, "--count has to be from 2 to 200 (see --help)"),
    ("--count -3", 2, "--count has to be from 2 to 200 (see --help)"),
    ("--count 2.5", 2, "--count has to be from 2 to 200 (see --help)"),
    ("--count 99999999999999999999", 2, "--count has to be from 2 to 200 (see --help)"),
    ("--seed 35078 --count 23 --discs 2 --rings 2 --spokes 24", 1, "100 numbers in a row"),
  )

  with_tool(() => {
    expect run_command("toy --seed 2 --count 3 {tiny}").exit_code == 0
    expect_refusal("toy {options}", exit_code, complaint)
  })
}

test "without a seed a stock is new, and its key's footer makes it again" with scenarios {
  hint = each("", " --hint")
  with_tool(() => {
    for folder in ["first", "other"] {
      expect run_command("{folder} --count 3 --spokes 5 --high 7 --no-windows{hint}").exit_code == 0
    }

    key = saved("first/answers-1.svg")
    (_, some(footer)) = key.cut_text("Made with ") else panic("no footer")
    expect run_command("again {footer.cut('<').0}").exit_code == 0
    expect files_in("again") == files_in("first") and files_in("other") != files_in("first")
  })
}

test "a key's first page is saved last" {
  page: Html = "<svg></svg>"
  expect files_of_stock([page], [page, page, page]).map(file => file.name)
    == ["toys-0001.svg", "toys.html", "answers-3.svg", "answers-2.svg", "answers-1.svg"]
}

test "a hint is told just before what was saved" with scenarios {
  (options, found, letter, names) = each(
    ("--seed 7 --hint", "7: just 1 of 1,728 settings makes 20", 'D', "discs-1.svg, discs-2.svg"),
    (
      "--hint --seed 2 --discs 3 --rings 3 --spokes 6 --no-windows",
      "2: just 1 of 36 settings makes 15",
      'F',
      "discs-1.svg",
    ),
    (
      "--seed 14 --rings 2 --spokes 24 --high 20 --hint",
      "14: just 1 of 13,824 settings makes 21",
      'Z',
      "discs-1.svg",
    ),
    (
      "--seed 5 --discs 6 --rings 3 --spokes 8 --hint",
      "5: just 1 of 32,768 settings makes 15",
      'H',
      "discs-1.svg, discs-2.svg",
    ),
    (
      "--seed 3 --discs 6 --rings 2 --spokes 4 --low 0 --high 99 --target 100 --hint",
      "3: just 1 of 1,024 settings makes 100",
      'A',
      "discs-1.svg",
    ),
  )

  with_tool(() => {
    expect run_command("toy {options}") == CommandResult {
      stdout: "Puzzle {found} on every spoke.\n"
        + "Hint: blue disc (2nd lowest), arrow to {Char(letter)}\n"
        + "Saved {names}, answer.svg\n",
    }
  })
}

test "a stock says that each toy has a hint, after the numbers passed over" with scenarios {
  (options, found, toys) = each(
    (
      "--seed 7 --count 3",
      "7 to 9: in each, just 1 of 1,728 settings makes 20 on every spoke.",
      "3 toys on 5 sheets",
    ),
    (
      "--seed 1 --count 12 --discs 3 --rings 3 --spokes 6 --no-windows",
      "1 to 13: in each, just 1 of 36 settings makes 15 on every spoke.\nPassed over 11",
      "12 toys on 12 sheets",
    ),
  )

  with_tool(() => {
    expect run_command("toy {options} --hint") == CommandResult {
      stdout: "Puzzles {found}\nEach toy has its own hint.\n"
        + "Saved {toys}, toys.html, answers-1.svg\n",
    }
  })
}

test "a run without a hint leaves none in the folder" with scenarios {
  (earlier, later, output) = each(
    (
      "--seed 7 --hint",
      "--seed 8",
      "Puzzle 8: just 1 of 1,728 settings makes 20 on every spoke.\n"
        + "Saved discs-1.svg, discs-2.svg, answer.svg\n",
    ),
    (
      "--seed 7 --count 3 --hint",
      "--seed 8 --count 2",
      "Puzzles 8 to 9: in each, just 1 of 1,728 settings makes 20 on every spoke.\n"
        + "Saved 2 toys on 3 sheets, toys.html, answers-1.svg\n",
    ),
  )

  with_tool(() => {
    expect run_command("toy {earlier}").exit_code == 0
    expect run_command("toy {later}") == CommandResult { stdout: output }
    write_file("fresh/notes.txt", "mine")
    expect run_command("fresh {later}").exit_code == 0 and files_in("toy") == files_in("fresh")
    expect not files_in("toy").any((_, page) => page.contains(">:<") or page.contains("--hint"))
  })
}

test "a run that fails prints no hint, and keeps its exit code" with scenarios {
  (arguments, exit_code, complaint) = each(
    ("toy --seed 1 {too_tight}", 1, "just one answer"),
    ("toy --target 4", 2, "--target has to be from 5 to 35"),
    ("toy --count 1", 2, "--count has to be from 2 to 200"),
    ("toy/notes.txt", 3, "notes.txt"),
    ("toy/notes.txt --count 2", 3, "notes.txt"),
  )

  with_tool(() => expect_refusal("{arguments} --hint", exit_code, complaint))
}

test "two discs get no hint, since it would be their whole answer" with scenarios {
  options = each("--discs 2", "{tiny} --count 3")
  with_tool(() => {
    expect run_command("toy --seed 1 {options}").exit_code == 0
    expect_refusal("toy --seed 2 {options} --hint", 2, "--hint needs 3 or more discs")
  })
}

test "the help lists --hint, which takes no value" with scenarios {
  with_tool(() => {
    expect run_command("--help").stdout.contains("\n  --hint  ")
    expect not run_command("--help").stdout.contains("blue arrow")
    expect run_command("toy --hint=D").exit_code == 2
  })
}
