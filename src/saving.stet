// Saves a puzzle or a stock in place of whichever was in the folder, though only a stock may
// replace a finished stock.
import file_trees
import io
import markup
import ./key
import ./puzzle
import ./stock
import ./svg

pub const answer_name = "answer.svg"
pub const print_job_name = "toys.html"

pub fn disc_sheet_name(index: Int) -> Text { "discs-{index + 1}.svg" }
pub fn stock_sheet_name(index: Int) -> Text { "toys-{(index + 1).zero_pad(4)}.svg" }
pub fn key_page_name(index: Int) -> Text { "answers-{index + 1}.svg" }

// A stock is finished once this file is there.
pub fn first_key_page(folder: Path) -> Path { "{folder}/{key_page_name(0)}" }

// The largest toy takes five sheets.
pub const max_stock_sheets = 5 * stock.max_toys

data File { name: Text, contents: Text }

// All that one run saves. The marker is saved last, and the next run removes it first, so a folder
// that has it has all the others.
data FileSet { others: List<File>, marker: File }

fn svg_file(take name: Text, sheet: Html) -> File { File { name, contents: svg.file(sheet) } }

fn files_of_puzzle(disc_sheets: [Html], answer_sheet: Html) -> FileSet {
  var others = List<File>()
  for index, sheet in disc_sheets { others.push(svg_file(disc_sheet_name(index), sheet)) }
  FileSet { others, marker: svg_file(answer_name, answer_sheet) }
}

fn files_of_stock(disc_sheets: [Html], key_pages: [Html]) -> FileSet {
  var others = List<File>()
  for index, sheet in disc_sheets { others.push(svg_file(stock_sheet_name(index), sheet)) }
  job = svg.print_job("Turn the Number Rings", disc_sheets)
  others.push(File { name: print_job_name, contents: job })
  for index in reverse 1..key_pages.size {
    others.push(svg_file(key_page_name(index), key_pages[index]))
  }

  FileSet { others, marker: svg_file(key_page_name(0), key_pages[0]) }
}

// Returns every name that a run could save.
fn own_names() -> Set<Text> {
  var names = Set<Text>.of([answer_name, print_job_name])
  for index in 0..puzzle.max_discs { names.add(disc_sheet_name(index)) }
  for index in 0..max_stock_sheets { names.add(stock_sheet_name(index)) }
  for index in 0..stock.max_toys.ceil_div(key.rows_per_page) { names.add(key_page_name(index)) }
  names
}

// A save that's killed leaves a hidden file, which is named after the one that it was writing.
fn is_left_by_crash(name: Str, names: Set<Text>) -> Bool {
  file_trees.is_unfinished(name) and names.any(own => name.starts_with(".{own}."))
}

// An earlier run's files are all removed before any is saved, so that the folder never mixes two
// runs.
fn replace_files(files: FileSet, folder: Path) {
  // The earlier run may have left either kind of marker.
  io.remove("{folder}/{answer_name}")
  io.remove(first_key_page(folder))

  names = own_names()
  for name in io.list_names(folder) {
    if names.has(name) or is_left_by_crash(name, names) {
      io.remove("{folder}/{name}", durable: false)
    }
  }

  io.sync(folder)
  for file in files.others { io.save("{folder}/{file.name}", file.contents) }
  io.save("{folder}/{files.marker.name}", files.marker.contents)
}

fn make_and_lock(folder: Path) -> io.Lock {
  io.make_folders(folder)
  io.lock("{folder}/")
}

pub data HoldsStock {}

pub fn save_puzzle(disc_sheets: [Html], answer_sheet: Html, folder: Path) {
  files = files_of_puzzle(disc_sheets, answer_sheet)

  // The lock comes first, or another run could finish a stock just after the look.
  _lock = make_and_lock(folder)
  if io.exists(first_key_page(folder)) { fail HoldsStock {} }
  replace_files(files, folder)
}

pub fn save_stock(disc_sheets: [Html], key_pages: [Html], folder: Path) {
  files = files_of_stock(disc_sheets, key_pages)
  _lock = make_and_lock(folder)
  replace_files(files, folder)
}
