// Runs with --hint.
import server/scenarios { CommandResult, run_command, write_file }
import ./command { expect_refusal, files_in, tiny, too_tight, with_tool }

test "a hint is told just before what was saved" with scenarios {
  (options, found, letter, names) = each(
    ("--seed 7 --hint", "7: just 1 of 1,728 settings makes 20", 'D', "discs-1.svg, discs-2.svg"),
    (
      "--hint --seed 2 --discs 3 --rings 3 --spokes 6 --no-windows",
      "2: just 1 of 36 settings makes 15",
      'F',
      "discs-1.svg",
    ),
    (
      "--seed 14 --rings 2 --spokes 24 --high 20 --hint",
      "14: just 1 of 13,824 settings makes 21",
      'Z',
      "discs-1.svg",
    ),
    (
      "--seed 5 --discs 6 --rings 3 --spokes 8 --hint",
      "5: just 1 of 32,768 settings makes 15",
      'H',
      "discs-1.svg, discs-2.svg",
    ),
    (
      "--seed 3 --discs 6 --rings 2 --spokes 4 --low 0 --high 99 --target 100 --hint",
      "3: just 1 of 1,024 settings makes 100",
      'A',
      "discs-1.svg",
    ),
  )

  with_tool(() => {
    expect run_command("toy {options}") == CommandResult {
      stdout: "Puzzle {found} on every spoke.\n"
        + "Hint: blue disc (2nd lowest), arrow to {Char(letter)}\n"
        + "Saved {names}, answer.svg\n",
    }
  })
}

test "a stock says that each toy has a hint, after the numbers passed over" with scenarios {
  (options, found, toys) = each(
    (
      "--seed 7 --count 3",
      "7 to 9: in each, just 1 of 1,728 settings makes 20 on every spoke.",
      "3 toys on 5 sheets",
    ),
    (
      "--seed 1 --count 12 --discs 3 --rings 3 --spokes 6 --no-windows",
      "1 to 13: in each, just 1 of 36 settings makes 15 on every spoke.\nPassed over 11",
      "12 toys on 12 sheets",
    ),
  )

  with_tool(() => {
    expect run_command("toy {options} --hint") == CommandResult {
      stdout: "Puzzles {found}\nEach toy has its own hint.\n"
        + "Saved {toys}, toys.html, answers-1.svg\n",
    }
  })
}

test "a run without a hint leaves none in the folder" with scenarios {
  (earlier, later, output) = each(
    (
      "--seed 7 --hint",
      "--seed 8",
      "Puzzle 8: just 1 of 1,728 settings makes 20 on every spoke.\n"
        + "Saved discs-1.svg, discs-2.svg, answer.svg\n",
    ),
    (
      "--seed 7 --count 3 --hint",
      "--seed 8 --count 2",
      "Puzzles 8 to 9: in each, just 1 of 1,728 settings makes 20 on every spoke.\n"
        + "Saved 2 toys on 3 sheets, toys.html, answers-1.svg\n",
    ),
  )

  with_tool(() => {
    expect run_command("toy {earlier}").exit_code == 0
    expect run_command("toy {later}") == CommandResult { stdout: output }
    write_file("fresh/notes.txt", "mine")
    expect run_command("fresh {later}").exit_code == 0 and files_in("toy") == files_in("fresh")
    expect not files_in("toy").any((_, page) => page.contains(">:<") or page.contains("--hint"))
  })
}

test "a run that fails prints no hint, and keeps its exit code" with scenarios {
  (arguments, exit_code, complaint) = each(
    ("toy --seed 1 {too_tight}", 1, "just one answer"),
    ("toy --target 4", 2, "--target has to be from 5 to 35"),
    ("toy --count 1", 2, "--count has to be from 2 to 200"),
    ("toy/notes.txt", 3, "notes.txt"),
    ("toy/notes.txt --count 2", 3, "notes.txt"),
  )

  with_tool(() => expect_refusal("{arguments} --hint", exit_code, complaint))
}

test "two discs get no hint, since it would be their whole answer" with scenarios {
  options = each("--discs 2", "{tiny} --count 3")
  with_tool(() => {
    expect run_command("toy --seed 1 {options}").exit_code == 0
    expect_refusal("toy --seed 2 {options} --hint", 2, "--hint needs 3 or more discs")
  })
}

test "the help lists --hint, which takes no value" with scenarios {
  with_tool(() => {
    expect run_command("--help").stdout.contains("\n  --hint  ")
    expect not run_command("--help").stdout.contains("blue arrow")
    expect run_command("toy --hint=D").exit_code == 2
  })
}
