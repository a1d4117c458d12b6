// Saves a puzzle or a stock in place of whichever was in the folder, though only a stock may
// replace a finished stock.
import file_trees
import io
import ./key
import ./puzzle
import ./stock

pub data File { name: Text, contents: Text }

pub const answer_name = "answer.svg"
pub const print_job_name = "toys.html"

pub fn disc_sheet_name(index: Int) -> Text { "discs-{index + 1}.svg" }
pub fn stock_sheet_name(index: Int) -> Text { "toys-{(index + 1).zero_pad(4)}.svg" }
pub fn key_name(index: Int) -> Text { "answers-{index + 1}.svg" }

// A stock is finished once this file, its key's first page, is there.
pub fn key_path(folder: Path) -> Path { "{folder}/{key_name(0)}" }

// The largest toy takes five sheets.
pub const max_stock_sheets = 5 * stock.max_toys

// Returns every name that a run could save.
fn own_names() -> Set<Text> {
  var names = Set<Text>.of([answer_name, print_job_name])
  for index in 0..puzzle.max_discs { names.add(disc_sheet_name(index)) }
  for index in 0..max_stock_sheets { names.add(stock_sheet_name(index)) }
  for index in 0..stock.max_toys.ceil_div(key.rows_per_page) { names.add(key_name(index)) }
  names
}

// A save that's killed leaves a hidden file, which is named after the one that it was writing.
fn is_left_by_crash(name: Str, names: Set<Text>) -> Bool {
  file_trees.is_unfinished(name) and names.any(own => name.starts_with(".{own}."))
}

// An earlier run's files are all removed before any is saved, so that the folder never mixes two
// runs. The answer, or the key's first page, goes first and has to come last in `files`, so that it
// marks a complete set.
fn replace_files(files: [File], folder: Path) {
  io.remove("{folder}/{answer_name}")
  io.remove(key_path(folder))

  names = own_names()
  for name in io.list_names(folder) {
    if names.has(name) or is_left_by_crash(name, names) {
      io.remove("{folder}/{name}", durable: false)
    }
  }

  io.sync(folder)
  for file in files { io.save("{folder}/{file.name}", file.contents) }
}

fn make_and_lock(folder: Path) -> io.Lock {
  io.make_folders(folder)
  io.lock("{folder}/")
}

pub data HoldsStock {}

pub fn save_puzzle(files: [File], folder: Path) {
  // The lock comes first, or another run could finish a stock just after the look.
  _lock = make_and_lock(folder)
  if io.exists(key_path(folder)) { fail HoldsStock {} }
  replace_files(files, folder)
}

pub fn save_stock(files: [File], folder: Path) {
  _lock = make_and_lock(folder)
  replace_files(files, folder)
}
