// number-rings FOLDER [OPTIONS]
import cli
import io
import system
import ./grid { RingCount, SpokeCount }
import ./numbers { Goal }
import ./puzzle { DiscCount, Puzzle, Recipe }
import ./saving { File }
import ./sheets
import ./toy { Number }

// Designs a cut-out wheel puzzle, and saves its sheets in FOLDER as SVG.
data Options {
  folder: cli.File,
  seed: u32?,  // the puzzle's number, which is random unless it's given
  discs: DiscCount = 4,  // how many discs are stacked
  rings: RingCount = 4,  // how many numbers a spoke has
  spokes: SpokeCount = 12,  // how many spokes there are
  low: Number = 1,  // the smallest number
  high: Number = 9,  // the largest number
  target: Int?,  // what each spoke adds up to, by default midway between the least and the most
  no_windows: Bool,  // cut only notches, which scissors can reach from the edge
} where low < high, "--low has to be below --high"

Options is cli.Cli { folder as "FOLDER" }

// How far the target has to be from the least and the most that a spoke could add up to. At either
// extreme, every setting would win. Near one, so many designs with five or six discs have a second
// answer that throwing those away skews the sizes of the decoys.
fn target_margin(discs: DiscCount) -> Int {
  if discs >= 5 { 3 } else { 1 }
}

fn goal_of(options: Options) -> Goal {
  lowest = options.rings * options.low + target_margin(options.discs)
  highest = options.rings * options.high - target_margin(options.discs)
  if lowest > highest {
    fail cli.invalid("number-rings", "{options.discs} discs need a wider range or more rings")
  }

  target = options.target else (lowest + highest) / 2
  if target < lowest or target > highest {
    fail cli.invalid("number-rings", "--target has to be from {lowest} to {highest}")
  }

  Goal { rings: options.rings, low: options.low, high: options.high, target }
}

fn recipe_of(options: Options) -> Recipe {
  Recipe {
    seed: options.seed else u32(Random.below(1_000_000)),
    discs: options.discs,
    spokes: options.spokes,
    goal: goal_of(options),
    openings: if options.no_windows { :notches_only } else { :notches_and_windows },
  }
}

fn files_of_puzzle(made: Puzzle) -> List<File> {
  var files = List<File>()
  for index, contents in sheets.disc_sheets(made.toy, made.recipe) {
    files.push(File { name: saving.disc_sheet_name(index), contents })
  }

  files + [File { name: saving.answer_name, contents: sheets.answer_sheet(made) }]
}

fn main() -> u8 {
  options = cli.read<Options>("number-rings") catch e { return cli.report(e) }
  recipe = recipe_of(options) catch e { return cli.report(e) }
  made = puzzle.design(recipe) else {
    advice = "Try fewer discs, more spokes, a wider range or a target nearer the middle"
    message = "none of {puzzle.max_attempts} designs had just one answer. {advice}"
    return io.report(1, "number-rings: {system.unquoted_line(message)}")
  }

  files = files_of_puzzle(made)
  saving.save(files, options.folder.path()) catch e { return io.report(3, "number-rings: {e}") }
  settings = recipe.spokes.pow(recipe.discs - 1).with_commas()
  Console.print(
    "Puzzle {recipe.seed}: just 1 of {settings} settings makes {recipe.goal.target} on every spoke."
  )
  Console.print("Saved {files.map(file => file.name).join(", ")}")
  0
}
