// Helpers that pick apart what the server has said, and words that several files expect of it.

// Each line, with single spaces between its words.
pub fn single_spaced(told: Str) -> List<Text> {
  told.lines().map(line => line.words().list().join(" "))
}

// The same, without the heading on the first line.
pub fn rows_of(told: Str) -> List<Text> { single_spaced(told)[1..] }

pub fn seals_in(told: Str) -> List<Text> {
  told.lines().filter_map(line => Text(try line.cut_text("buck sealed ").1))
}

pub fn shed_lines(told: Str) -> List<Text> {
  told.lines().filter(line => line.starts_with("In the shed")).map(line => copy line)
}

pub const no_scores = "Nobody has a trial score here yet.\n"

pub fn longer_patterns(title: Str, size: Int) -> Text {
  "{title} also knows longer patterns. If the ride has had more leans, give the last {size}."
}
