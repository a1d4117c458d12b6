// What a run removes and keeps in its folder, even if it's stopped or another runs beside it.
import server/scenarios {
  CommandResult, check_concurrent, read_file, remove_file, run_command, write_file,
}
import ./command { expect_refusal, files_in, refusal_of, saved, tiny, too_tight, with_tool }
import ./labels { letters_on }

test "a smaller puzzle leaves no sheet of the last one, and other files are kept" with scenarios {
  with_tool(() => {
    expect run_command("toy --seed 1").exit_code == 0
    expect run_command("toy --seed 2 --discs 2 --rings 2").exit_code == 0
    expect saved("toy/discs-1.svg").contains(">Puzzle 2<")
    expect read_file("toy/discs-2.svg") is none
    expect saved("toy/notes.txt") == "mine"
  })
}

test "saving removes all six sheets that a puzzle could have, and no look-alike" with scenarios {
  with_tool(() => {
    for number in 0..=7 { write_file("toy/discs-{number}.svg", "old") }
    expect run_command("toy --seed 2 --discs 2 --rings 2").exit_code == 0
    expect [0, 1, 2, 3, 4, 5, 6, 7].filter(number => read_file("toy/discs-{number}.svg") == "old")
      == [0, 7]
  })
}

test "saving removes any file that a stock could have, and no look-alike" with scenarios {
  removed = "toys-0001.svg toys-0042.svg toys-1000.svg toys.html answers-2.svg answers-5.svg"
  kept = "toys-0000.svg toys-1001.svg toys-1.svg toys-0001.svg.bak toys.htm answers-0.svg "
    + "answers-6.svg answers-01.svg"
  with_tool(() => {
    for name in "{removed} {kept}".words() { write_file("toy/{name}", "old") }
    expect run_command("toy --seed 2 --discs 2 --rings 2").exit_code == 0
    for name in removed.words() { expect read_file("toy/{name}") is none }
    for name in kept.words() { expect saved("toy/{name}") == "old" }
  })
}

test "saving removes the hidden file that a killed run left, and nobody else's" with scenarios {
  (name, is_kept) = each(
    (".toys-0226.svg.e54b6fc54758d70d.saving~", false),
    (".notes.txt.e54b6fc54758d70d.saving~", true),
    (".toys.html.swp", true),
  )

  with_tool(() => {
    write_file("toy/{name}", "old")
    expect run_command("toy --seed 2 --discs 2 --rings 2").exit_code == 0
    expect (read_file("toy/{name}") is not none) == is_kept
  })
}

test "a folder that can't be made is reported" with scenarios {
  with_tool(() => expect_refusal("toy/notes.txt", 3, "notes.txt"))
}

// A finished stock.

test "a stock takes a puzzle's place, but a puzzle doesn't take a stock's" with scenarios {
  with_tool(() => {
    expect run_command("toy --seed 1").exit_code == 0
    expect run_command("toy --seed 7 --count 3") == CommandResult {
      stdout: "Puzzles 7 to 9: in each, just 1 of 1,728 settings makes 20 on every spoke.\n"
        + "Saved 3 toys on 5 sheets, toys.html, answers-1.svg\n",
    }

    expect files_in("toy").keys().join(" ")
      == "answers-1.svg notes.txt "
        + "toys-0001.svg toys-0002.svg toys-0003.svg toys-0004.svg toys-0005.svg toys.html"

    expect_refusal("toy --seed 8", 3, "holds a stock")
    expect saved("toy/notes.txt") == "mine"
  })
}

test "a puzzle takes an unfinished stock's place" with scenarios {
  with_tool(() => {
    for name in ["toys-0001.svg", "answers-2.svg"] { write_file("toy/{name}", "unfinished\n") }
    expect run_command("toy --seed 8 --hint") == CommandResult {
      stdout: "Puzzle 8: just 1 of 1,728 settings makes 20 on every spoke.\n"
        + "Hint: blue disc (2nd lowest), arrow to L\nSaved discs-1.svg, discs-2.svg, answer.svg\n",
    }

    expect files_in("toy").keys() == ["answer.svg", "discs-1.svg", "discs-2.svg", "notes.txt"]
  })
}

test "a wrong option or a failed design is reported before a stock in the folder" with scenarios {
  (options, exit_code, complaint) = each(
    ("--discs 2 --hint", 2, "3 or more discs"),
    ("--target 4", 2, "--target has to be from 5 to 35"),
    ("{too_tight}", 1, "had just one answer"),
  )

  with_tool(() => {
    write_file("toy/answers-1.svg", "a key\n")
    message = refusal_of("toy --seed 1 {options}", exit_code)
    expect message.contains(complaint) and not message.contains("holds a stock")
  })
}

test "getting one toy's answer back leaves its stock as it was" with scenarios {
  with_tool(() => {
    expect run_command("day --seed 1 --count 41") == CommandResult {
      stdout: "Puzzles 1 to 41: in each, just 1 of 1,728 settings makes 20 on every spoke.\n"
        + "Saved 41 toys on 62 sheets, toys.html, answers-1.svg, answers-2.svg\n",
    }

    for options in ["--seed 8", "--seed 8 --hint"] {
      expect refusal_of("day {options}", 3)
        == "number-rings: day holds a stock, so use another folder\n"
    }

    before = files_in("day")
    expect run_command("day/lost --seed 8") == CommandResult {
      stdout: "Puzzle 8: just 1 of 1,728 settings makes 20 on every spoke.\n"
        + "Saved discs-1.svg, discs-2.svg, answer.svg\n",
    }

    expect letters_on(saved("day/lost/answer.svg")) == "L L L" and files_in("day") == before

    expect run_command("day --seed 20 --count 2") == CommandResult {
      stdout: "Puzzles 20 to 21: in each, just 1 of 1,728 settings makes 20 on every spoke.\n"
        + "Saved 2 toys on 3 sheets, toys.html, answers-1.svg\n",
    }

    expect files_in("day").keys().join(" ")
      == "answers-1.svg toys-0001.svg toys-0002.svg toys-0003.svg toys.html"
  })
}

// Crashes and races.

test "a key's first page is the marker, and so is saved last" {
  page: Html = "<svg></svg>"
  files = files_of_stock([page], [page, page, page])
  expect files.others.map(file => file.name)
    == ["toys-0001.svg", "toys.html", "answers-3.svg", "answers-2.svg"]
  expect files.marker.name == "answers-1.svg"
}

// A run that's killed may leave a hidden part of the file that it was saving.
fn visible_files_in(folder: Str) -> Map<Text, Text> {
  var files = files_in(folder)
  files.retain((name, _) => not name.starts_with("."))
  files
}

test "whatever stops a save, no runs are mixed and no answer lacks a sheet" with scenarios {
  set_time_limit(120s)
  two_sheets = "--discs 2 --rings 5 --spokes 4"
  (old_run, is_finished, new_run, new_files) = each(
    ("--seed 1 {two_sheets}", true, "--seed 2 {two_sheets}", 3),
    ("--seed 1 --count 3 {tiny}", true, "--seed 20 --count 2 {tiny}", 3),
    ("--seed 1 --count 3 {tiny}", false, "--seed 20 {tiny}", 2),
    ("--seed 1 {tiny}", true, "--seed 20 --count 3 {tiny}", 4),
  )

  with_tool(() => {
    expect run_command("toy {old_run}").exit_code == 0
    if not is_finished { remove_file("toy/answers-1.svg") }

    expect run_command("spare {new_run}").exit_code == 0 and files_in("spare").size == new_files
    write_file("spare/notes.txt", "mine")
    (before, after) = (files_in("toy"), files_in("spare"))

    exit_code = simulate(() => run_command("toy {new_run}").exit_code)
    left = visible_files_in("toy")
    expect left.all((name, contents) => before.get(name) == contents)
      or left.all((name, contents) => after.get(name) == contents)
    expect not (left.has("answers-1.svg") or left.has("answer.svg"))
      or left == before
      or left == after
    expect exit_code != 0 or left == after
    expect saved("toy/notes.txt") == "mine"

    // The next run clears up after it.
    expect run_command("toy {new_run}").exit_code == 0 and files_in("toy") == after
  })
}

test "whatever stops a run for one toy, a finished stock is left as it was" with scenarios {
  with_tool(() => {
    expect run_command("toy --seed 1 --count 3 {tiny}").exit_code == 0
    before = files_in("toy")
    exit_code = simulate(() => run_command("toy --seed 20 {tiny}").exit_code)
    expect exit_code != 0 and files_in("toy") == before
  })
}

test "two runs at once don't mix their puzzles" with scenarios {
  with_tool(
    () => check_concurrent("toy --seed 1 --discs 2 --rings 5 --spokes 4", "toy --seed 2 {tiny}")
  )
}

test "two runs at once don't mix a stock with another, or with a puzzle" with scenarios {
  other = each("--seed 20 --count 2", "--seed 20")
  with_tool(() => check_concurrent("toy --seed 1 --count 3 {tiny}", "toy {other} {tiny}"))
}

test "a stock that's finished while one toy is being made is kept" with scenarios {
  with_tool(() => check_concurrent("toy --seed 20 {tiny}", "toy --seed 1 --count 3 {tiny}"))
}
