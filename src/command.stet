// What a player can type.
import ./herd { Broom }

const max_name_size = 16

pub type Command = brooms | help | quit

// Explains what was wrong with a line.
pub data Unclear { hint: Text }

pub const help = """
  brooms               list the herd
  help, quit
  """

// Everyone sees a name, so it mustn't be able to pass for a broom or for the server's own words.
pub fn parse_name(line: Str) -> Text fails Unclear {
  name = line.trim().lower_ascii()
  if not 1 <= name.size <= max_name_size or not name.bytes.all(b => b.is_letter() or b.is_digit()) {
    fail Unclear { hint: "A name is 1 to {max_name_size} letters or digits, with no spaces." }
  }

  if Broom.from_name(name) is not none or name is "anyone" | "help" | "quit" {
    fail Unclear { hint: "That word already means something here." }
  }

  name
}

pub fn parse(line: Str) -> Command fails Unclear {
  lowered = line.lower_ascii()
  match lowered.words().list() {
    ["brooms"] => :brooms
    ["help"] | ["?"] => :help
    ["quit"] => :quit
    else => fail Unclear { hint: "That isn't a command. Type help to see them." }
  }
}

expect parse("  BROOMS ") == :brooms
expect parse("brooms now") fails Unclear { .. }
expect parse_name(" Ann7 ") == "ann7"

test "a name that could mislead is refused" {
  expect parse_name(
    each("", "a b", "ann:", "é", "Nettle", "anyone", "seventeenletterss")
  ) fails Unclear { .. }
}
