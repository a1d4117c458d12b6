// Helpers for tests that run the real main on a simulated machine.
import server/scenarios { main_host, read_file, run_command }
import ./main

// The options of the smallest toy, which is quick to make and to save.
pub const tiny = "--discs 2 --rings 2 --spokes 4"

// No design for these options has a single answer, if the seed is 1.
pub const too_tight = "--discs 6 --rings 2 --spokes 5 --high 4 --no-windows"

// The machine starts with a file of the user's own in the folder `toy`.
pub fn with_tool(scene: fn()) {
  scenarios.run(main.main, autostart: false, files: [("toy/notes.txt", "mine")], scene)
}

pub fn saved(path: Str) -> Text { read_file(path) else panic("{path} is missing") }

// Returns the files that are directly in a folder, in order of name.
pub fn files_in(folder: Str) -> Map<Text, Text> {
  var files = Map<Text, Text>()
  for path in main_host().edit_disk(disk => disk.files.keys()).sorted() {
    if path.cut_last('/') is (parent, some(name)) and parent == folder { files[name] = saved(path) }
  }

  files
}

// Runs a command that has to end with this code, print nothing on standard output and leave every
// file as it was. Returns its message.
pub fn refusal_of(arguments: Str, exit_code: Int) -> Text {
  before = main_host().edit_disk(disk => disk.files)
  refused = run_command(arguments)
  expect refused.exit_code == exit_code and refused.stdout == ""
  expect main_host().edit_disk(disk => disk.files) == before
  refused.stderr
}

pub fn expect_refusal(arguments: Str, exit_code: Int, complaint: Str) {
  expect refusal_of(arguments, exit_code).contains(complaint)
}
