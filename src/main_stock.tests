// Runs with --count.
import server/scenarios { CommandResult, run_command }
import ./command { expect_refusal, files_in, saved, tiny, too_tight, with_tool }
import ./labels { footers_on }

test "a stock's output names its toys, the numbers passed over and its files" with scenarios {
  set_time_limit(120s)
  (options, found, passed_over, names) = each(
    (
      "--seed 1 --count 100",
      "1 to 101: in each, just 1 of 1,728 settings makes 20",
      "57",
      "100 toys on 150 sheets, toys.html, answers-1.svg, answers-2.svg, answers-3.svg",
    ),
    (
      "--seed 1 --count 25 --discs 3 --rings 3 --spokes 6 --no-windows",
      "1 to 39: in each, just 1 of 36 settings makes 15",
      "11, 16, 18, 19, 20, 22, 23, 26, 27, 28, 29, 30, 35, 37",
      "25 toys on 25 sheets, toys.html, answers-1.svg",
    ),
    (
      "--seed 4294967295 --count 2 {tiny}",
      "4294967295 to 1: in each, just 1 of 4 settings makes 10",
      "0",
      "2 toys on 1 sheet, toys.html, answers-1.svg",
    ),
    (
      "--seed 1 --count 3 {too_tight}",
      "4 to 8: in each, just 1 of 3,125 settings makes 5",
      "1, 2, 3, 6, 7",
      "3 toys on 3 sheets, toys.html, answers-1.svg",
    ),
  )

  with_tool(() => {
    expect run_command("toy {options}") == CommandResult {
      stdout: "Puzzles {found} on every spoke.\nPassed over {passed_over}\nSaved {names}\n",
    }
  })
}

test "a wrong count, or giving up, leaves the folder as it was" with scenarios {
  easy = "--discs 3 --rings 3 --spokes 6 --no-windows"
  (options, exit_code, complaint) = each(
    ("--seed 1 --count 26 {easy}", 2, "--count has to be from 2 to 25 (see --help)"),
    ("--seed 1 --count 1 {easy}", 2, "--count has to be from 2 to 25 (see --help)"),
    ("--seed 1 --count 1", 2, "--count has to be from 2 to 200 (see --help)"),
    ("--count 201", 2, "--count has to be from 2 to 200 (see --help)"),
    ("--count -3", 2, "--count has to be from 2 to 200 (see --help)"),
    ("--count 2.5", 2, "--count has to be from 2 to 200 (see --help)"),
    ("--count 99999999999999999999", 2, "--count has to be from 2 to 200 (see --help)"),
    ("--seed 35078 --count 23 --discs 2 --rings 2 --spokes 24", 1, "100 numbers in a row"),
  )

  with_tool(() => {
    expect run_command("toy --seed 2 --count 3 {tiny}").exit_code == 0
    expect_refusal("toy {options}", exit_code, complaint)
  })
}

test "without a seed a stock is new, and its key's footer makes it again" with scenarios {
  hint = each("", " --hint")
  with_tool(() => {
    for folder in ["first", "other"] {
      expect run_command("{folder} --count 3 --spokes 5 --high 7 --no-windows{hint}").exit_code == 0
    }

    [footer] = footers_on(saved("first/answers-1.svg")) else panic("a key has one footer")
    expect run_command("again {footer}").exit_code == 0
    expect files_in("again") == files_in("first") and files_in("other") != files_in("first")
  })
}
