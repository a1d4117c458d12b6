// Reads the words on a sheet, for tests.

// Returns each stretch of text that lies between `start` and the next `end`.
pub fn pieces_between(text: Str, start: Str, end: Str) -> List<Text> {
  after_each_start = text.split_text(start).list()[1..]
  after_each_start.map(rest => rest.cut_text(end).0)
}

// Returns what each label says, in the order that they're drawn.
pub fn labels_in(picture: Str) -> List<Text> {
  pieces_between(picture, "<text ", "</text>").map(tag => tag.cut('>').1 else panic("it's cut off"))
}

// Returns the rest of each label that begins with `start`.
pub fn labels_after(start: Str, picture: Str) -> List<Text> {
  labels_in(picture).filter_map(words => words.strip_prefix(start).map(rest => Text(rest)))
}

// Returns the options that each footer gives.
pub fn footers_on(sheet: Str) -> List<Text> { labels_after("Made with ", sheet) }

// Returns the letter that each caption on an answer sheet gives, from disc 2 upward.
pub fn letters_on(answer: Str) -> Text { labels_after("arrow to ", answer).join(" ") }

// Returns the words on each base's rim, which are printed a letter at a time, with no spaces.
pub fn rims_on(sheet: Str) -> List<Text> {
  rims = pieces_between(sheet, "<g font-family=\"monospace\">", "\n</g>")
  rims.map(rim => labels_in(rim).join(""))
}

// These are in the label of a number in a cell, on a toy with the usual spokes.
pub const faint_number = "font-size=\"5.5\" font-weight=\"normal\""
pub const bold_number = "font-size=\"5.5\" font-weight=\"bold\""
