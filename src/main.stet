// number-rings FOLDER [OPTIONS]
import cli
import io
import ./answer_sheet
import ./grid { RingCount, SpokeCount }
import ./handout { Handout }
import ./hint { hint_of, hint_words }
import ./key
import ./numbers { Goal }
import ./puzzle { DiscCount, Puzzle, Recipe }
import ./saving
import ./stock { ToyCount }
import ./toy { Number }
import ./visitor_sheets

// Designs a cut-out wheel puzzle, and saves its sheets in FOLDER as SVG.
data Options {
  folder: cli.File,
  seed: u32?,  // the puzzle's number, which is random unless it's given
  count: Text?,  // make a stock of N toys with different answers, numbered from --seed (2 to 200)
  discs: DiscCount = 4,  // how many discs are stacked
  rings: RingCount = 4,  // how many numbers a spoke has
  spokes: SpokeCount = 12,  // how many spokes there are
  low: Number = 1,  // the smallest number
  high: Number = 9,  // the largest number
  target: Int?,  // what each spoke adds up to, by default midway between the least and the most
  no_windows: Bool,  // cut only notches, which scissors can reach from the edge
  hint: Bool,  // print on the rim where the blue disc goes (needs 3 or more discs)
} where low < high, "--low has to be below --high"

Options is cli.Cli { folder as "FOLDER", count as "--count N" }

const program_name: Literal = "number-rings"

// These are exit codes. For a wrong option, `cli.report` returns 2.
const gave_up: u8 = 1
const not_saved: u8 = 3

fn wrong_option(message: LogLine) -> cli.Error { cli.invalid(program_name, message) }

// How far the target has to be from the least and the most that a spoke could add up to. At either
// extreme, every setting would win. Near one, so many designs with five or six discs have a second
// answer that throwing those away skews the sizes of the decoys.
fn target_margin(discs: DiscCount) -> Int {
  if discs >= 5 { 3 } else { 1 }
}

fn goal_of(options: Options) -> Goal {
  lowest = options.rings * options.low + target_margin(options.discs)
  highest = options.rings * options.high - target_margin(options.discs)
  if lowest > highest {
    fail wrong_option("{options.discs} discs need a wider range or more rings")
  }

  target = options.target else (lowest + highest) / 2
  if target < lowest or target > highest {
    fail wrong_option("--target has to be from {lowest} to {highest}")
  }

  Goal { rings: options.rings, low: options.low, high: options.high, target }
}

fn recipe_of(options: Options) -> Recipe {
  if options.hint and options.discs == 2 {
    fail wrong_option("--hint needs 3 or more discs, or it gives the answer away")
  }

  Recipe {
    seed: options.seed else u32(Random.below(1_000_000)),
    discs: options.discs,
    spokes: options.spokes,
    goal: goal_of(options),
    openings: if options.no_windows { :notches_only } else { :notches_and_windows },
    has_hint: options.hint,
  }
}

// The count is read here and not by cli, so that any wrong one is told this recipe's bounds.
fn count_of(written: Str, recipe: Recipe) -> ToyCount {
  most = stock.most_toys(recipe)
  if written.to_int() is some(count) and 2 <= count <= most { return count }
  fail wrong_option("--count has to be from 2 to {most}")
}

fn what_was_checked(recipe: Recipe) -> Text {
  settings = recipe.spokes.pow(recipe.discs - 1).with_commas()
  "just 1 of {settings} settings makes {recipe.goal.target} on every spoke."
}

fn make_puzzle(recipe: Recipe, folder: Path) -> u8 {
  // Making one toy never removes or changes a finished stock.
  claim before io.remove(_, _) { last io.exists(saving.first_key_page(folder)) returned false }
  claim before io.save(_, _, _) { last io.exists(saving.first_key_page(folder)) returned false }
  claim never uses files except [files.read, io.make_folders, io.lock, io.sync, io.remove, io.save]

  made = puzzle.design(recipe) else {
    problem: LogLine = "none of {puzzle.max_attempts} designs had just one answer"
    advice: LogLine = "Try fewer discs, more spokes, a wider range or a target nearer the middle"
    return io.report(gave_up, "{program_name}: {problem}. {advice}")
  }

  sheets = visitor_sheets.for_toy(Handout(made))
  saving.save_puzzle(sheets, answer_sheet.page(made), folder) catch e {
    return match e {
      saving.HoldsStock(_) =>
        io.report(not_saved, "{program_name}: {folder} holds a stock, so use another folder")
      io.Error(reason) => io.report(not_saved, "{program_name}: {reason}")
    }
  }

  Console.print("Puzzle {recipe.seed}: {what_was_checked(recipe)}")
  if hint_of(made) is some(letter) { Console.print(hint_words(letter)) }
  sheet_names = List.filled_by(sheets.size, index => saving.disc_sheet_name(index)).join(", ")
  Console.print("Saved {sheet_names}, {saving.answer_name}")
  0
}

fn make_stock(recipe: Recipe, count: ToyCount, folder: Path) -> u8 {
  chosen = stock.choose(recipe, count) else {
    problem: LogLine = "{stock.max_passed_in_a_row} numbers in a row gave no toy with a new answer"
    advice: LogLine = "Try a smaller count, more spokes or another seed"
    return io.report(gave_up, "{program_name}: {problem}. {advice}")
  }

  (sheets, key_pages) = (visitor_sheets.for_stock(chosen.handouts()), key.pages(chosen))
  saving.save_stock(sheets, key_pages, folder) catch e {
    return io.report(not_saved, "{program_name}: {e}")
  }

  (first, last) = (chosen.toys[0].recipe.seed, chosen.toys[count - 1].recipe.seed)
  Console.print("Puzzles {first} to {last}: in each, {what_was_checked(recipe)}")
  if not chosen.passed_over.is_empty() {
    Console.print("Passed over {chosen.passed_over.map(seed => "{seed}").join(", ")}")
  }

  if recipe.has_hint { Console.print("Each toy has its own hint.") }
  key_names = List.filled_by(key_pages.size, index => saving.key_page_name(index)).join(", ")
  Console.print(
    "Saved {count} toys on {sheets.size.with_noun("sheet")}, {saving.print_job_name}, {key_names}"
  )
  0
}

fn main() -> u8 {
  options = cli.read<Options>(program_name) catch e { return cli.report(e) }
  recipe = recipe_of(options) catch e { return cli.report(e) }
  written = options.count else return make_puzzle(recipe, options.folder.path())
  count = count_of(written, recipe) catch e { return cli.report(e) }
  make_stock(recipe, count, options.folder.path())
}
