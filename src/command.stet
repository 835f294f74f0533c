// What a player can type.

pub type Command = brooms | help | quit

// Explains what was wrong with a line.
pub data Unclear { hint: Text }

pub const help = """
  brooms               list the herd
  help, quit
  """

pub fn parse(line: Str) -> Command fails Unclear {
  lowered = line.lower_ascii()
  match lowered.words().list() {
    ["brooms"] => :brooms
    ["help"] | ["?"] => :help
    ["quit"] => :quit
    else => fail Unclear { hint: "That isn't a command. Type help to see them." }
  }
}

expect parse("  BROOMS ") == :brooms
expect parse("brooms now") fails Unclear { .. }
