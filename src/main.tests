// Making one toy, and its options. The rest of the command is tried in main_stock.tests,
// main_hint.tests and saving.tests.
import server/scenarios { CommandResult, run_command }
import ./command { expect_refusal, saved, too_tight, with_tool }
import ./labels { footers_on, letters_on }

test "it saves the usual puzzle on two sheets, with its answer" with scenarios {
  with_tool(() => {
    found = "Puzzle 7: just 1 of 1,728 settings makes 20 on every spoke.\n"
    expect run_command("new/toy --seed 7")
      == CommandResult { stdout: found + "Saved discs-1.svg, discs-2.svg, answer.svg\n" }
    expect saved("new/toy/discs-1.svg").contains(">Disc 1 of 4<")
    expect saved("new/toy/discs-2.svg").contains(">Disc 4 of 4<")
    expect saved("new/toy/answer.svg").contains(">The answer to puzzle 7<")
  })
}

test "the answer gives a letter for each upper disc's arrow" with scenarios {
  (options, found, sheets, letters) = each(
    (
      "--seed 7",
      "Puzzle 7: just 1 of 1,728 settings makes 20",
      "discs-1.svg, discs-2.svg",
      "D F M",
    ),
    (
      "--seed 1 --discs 3 --rings 3 --spokes 6 --no-windows",
      "Puzzle 1: just 1 of 36 settings makes 15",
      "discs-1.svg",
      "D D",
    ),
    (
      "--seed 1 --discs 6 --rings 3 --spokes 8",
      "Puzzle 1: just 1 of 32,768 settings makes 15",
      "discs-1.svg, discs-2.svg",
      "C D F D E",
    ),
    (
      "--seed 1 --discs 5 --spokes 6 --target 7",
      "Puzzle 1: just 1 of 1,296 settings makes 7",
      "discs-1.svg, discs-2.svg",
      "D B D B",
    ),
    (
      "--seed 1 --target 5",
      "Puzzle 1: just 1 of 1,728 settings makes 5",
      "discs-1.svg, discs-2.svg",
      "B C H",
    ),
  )

  with_tool(() => {
    expect run_command("toy {options}")
      == CommandResult { stdout: "{found} on every spoke.\nSaved {sheets}, answer.svg\n" }
    expect letters_on(saved("toy/answer.svg")) == letters
    expect not saved("toy/answer.svg").contains("clockwise")
  })
}

test "a default target that would fall between two totals is the lower one" with scenarios {
  with_tool(() => {
    expect run_command("toy --seed 2 --discs 3 --rings 3 --spokes 9 --high 8") == CommandResult {
      stdout: "Puzzle 2: just 1 of 81 settings makes 13 on every spoke.\n"
        + "Saved discs-1.svg, answer.svg\n",
    }
  })
}

test "the options in the footer make the same puzzle again" with scenarios {
  options =
    each("", "--hint", "--discs 3 --rings 2 --spokes 7 --low 5 --high 30 --target 40 --no-windows")

  with_tool(() => {
    expect run_command("first {options}").exit_code == 0
    first = saved("first/discs-1.svg")
    [footer] = footers_on(first) else panic("a sheet has one footer")
    expect run_command("second {footer}").exit_code == 0
    expect saved("second/discs-1.svg") == first
  })
}

test "without a seed, each run makes a new puzzle" with scenarios {
  with_tool(() => {
    expect run_command("first").exit_code == 0 and run_command("second").exit_code == 0
    expect saved("first/discs-1.svg") != saved("second/discs-1.svg")
  })
}

test "options out of range are refused" with scenarios {
  (options, complaint) = each(
    ("--discs 1", "--discs"),
    ("--discs 7", "--discs"),
    ("--rings 7", "--rings"),
    ("--spokes 3", "--spokes"),
    ("--high 100", "--high"),
    ("--seed -1", "--seed"),
    ("--low 9", "--low has to be below --high"),
    ("--target 4", "--target has to be from 5 to 35"),
    ("--target 36", "--target has to be from 5 to 35"),
  )

  with_tool(() => expect_refusal("toy {options}", 2, complaint))
}

test "five or six discs need a target well inside the possible totals" with scenarios {
  (options, complaint) = each(
    ("--discs 6 --rings 3 --spokes 5 --target 4 --no-windows", "--target has to be from 6 to 24"),
    ("--discs 5 --target 34", "--target has to be from 7 to 33"),
    ("--discs 5 --target 6", "--target has to be from 7 to 33"),
    ("--discs 5 --rings 2 --high 4 --target 6", "--target has to be from 5 to 5"),
    ("--discs 5 --high 2", "5 discs need a wider range or more rings"),
    ("--discs 6 --rings 5 --high 2 --target 8", "6 discs need a wider range or more rings"),
  )

  with_tool(() => {
    expect run_command("toy --seed 2").exit_code == 0
    expect_refusal("toy --seed 1 {options}", 2, complaint)
  })
}

test "when no design has one answer, it says so and keeps the last puzzle" with scenarios {
  with_tool(() => {
    expect run_command("toy --seed 1").exit_code == 0
    expect_refusal("toy --seed 1 {too_tight}", 1, "had just one answer")
    expect saved("toy/discs-1.svg").contains(">Puzzle 1<")
  })
}
