// What a player can type.
import ./habits { Lean }
import ./herd { Broom }
import ./rides { RideKind }
import ./scores { Board }

const max_name_size = 16
const max_sign_chars = 60

pub type Command =
  | lean(Lean)
  | mount(Broom, RideKind)
  | dismount
  | replay(rider: Text?)
  | seals(rider: Text?)
  | swap(Broom, Broom)
  | watch(Broom)
  | unwatch
  | call(Text)
  | study(Broom, rider: Text?, after: Text?)
  | who
  | sign(Text?)
  | brooms
  | ranks
  | trials(Board)
  | help
  | quit

// Explains what was wrong with a line.
pub data Unclear { hint: Text }

pub const help = """
  brooms               list the herd, and how far each broom trusts you
  ride BROOM           mount a broom. Every 10 ticks that you stay on earn its trust
  trial BROOM          ride for a score, with 3 grip, 20 seconds a lean and no advice
  l, r, f              lean left, right or forward. If the broom expected it, you lose grip
  off                  dismount
  watch BROOM          follow its rides, until you unwatch
  study BROOM [RIDER]  see what it expects of anyone, and of its rider or you
    ... after LEANS    only what fits the latest leans, as in: study nettle after llf
  call WORDS           shout advice to the rider and the others who are watching
  who                  list who is here, where they are and what their signs say
  sign [WORDS]         hold up a sign for who to show, or with no words, take it down
  replay [RIDER]       see the latest ride again, with the counts behind each buck
  seals [RIDER]        check that each of its bucks was chosen before the lean
  swap BROOM BROOM     have two brooms trade stalls. Stablemates share their best tricks
  ranks                list the most trusted apprentices
  trials [BROOM]       list the best trial scores on a broom, or the best totals
  help, quit
  """

// Everyone sees a name, so it mustn't be able to pass for a broom or for the server's own words.
pub fn parse_name(line: Str) -> Text fails Unclear {
  name = line.trim().lower_ascii()
  if not 1 <= name.size <= max_name_size or not name.bytes.all(b => b.is_letter() or b.is_digit()) {
    fail Unclear { hint: "A name is 1 to {max_name_size} letters or digits, with no spaces." }
  }

  if Broom.from_name(name) is not none or name is "anyone" | "help" | "quit" {
    fail Unclear { hint: "That word already means something here." }
  }

  name
}

fn broom_names() -> Text {
  "The brooms are {Broom.all.map(broom => broom.name).join(", ")}."
}

fn parse_broom(word: Str) -> Broom fails Unclear {
  Broom.from_name(word) else fail Unclear { hint: broom_names() }
}

fn parse_leans(word: Str) -> Text fails Unclear {
  pattern = word.upper_ascii()
  if not pattern.chars.all(char => Lean.all.any(lean => lean.letter == "{char}")) {
    fail Unclear { hint: "Write the leans as letters, oldest first, as in: after llf" }
  }

  pattern
}

// With a control character, such as CR, a player's words could pass for the server's own.
fn is_plain_text(words: Str) -> Bool {
  not words.chars.any(char => char.is_unsafe_to_print() or Int(char) < 32)
}

fn parse_call(words: Str) -> Text fails Unclear {
  if not is_plain_text(words) { fail Unclear { hint: "A call has to be plain text." } }
  words
}

fn parse_sign(words: Str) -> Text fails Unclear {
  if not is_plain_text(words) { fail Unclear { hint: "A sign has to be plain text." } }
  if words.char_count() > max_sign_chars {
    fail Unclear { hint: "A sign can have {max_sign_chars} characters at most." }
  }

  words
}

pub fn parse(line: Str) -> Command fails Unclear {
  lowered = line.lower_ascii()
  match lowered.words().list() {
    ["l"] | ["left"] => :lean(:left)
    ["r"] | ["right"] => :lean(:right)
    ["f"] | ["forward"] => :lean(:forward)
    ["ride", broom] => :mount(parse_broom(broom), :ordinary)
    ["trial", broom] => :mount(parse_broom(broom), :trial)
    ["off"] => :dismount
    ["replay"] => :replay(none)
    ["replay", rider] => :replay(parse_name(rider))
    ["seals"] => :seals(none)
    ["seals", rider] => :seals(parse_name(rider))
    ["swap", one, other] => :swap(parse_broom(one), parse_broom(other))
    ["watch", broom] => :watch(parse_broom(broom))
    ["unwatch"] => :unwatch
    ["call", _, ..] => :call(parse_call(line.trim()["call".size..].trim()))
    ["study", broom] => :study(parse_broom(broom), none, none)
    ["study", broom, rider] => :study(parse_broom(broom), parse_name(rider), none)
    ["study", broom, "after", leans] => :study(parse_broom(broom), none, parse_leans(leans))
    ["study", broom, rider, "after", leans] => {
      :study(parse_broom(broom), parse_name(rider), parse_leans(leans))
    }
    ["ride"] | ["trial"] | ["watch"] | ["study"] => fail Unclear {
      hint: "Which broom? {broom_names()}",
    }
    ["who"] => :who
    ["sign"] => :sign(none)
    ["sign", _, ..] => :sign(parse_sign(line.trim()["sign".size..].trim()))
    ["brooms"] => :brooms
    ["ranks"] => :ranks
    ["trials"] => :trials(:totals)
    ["trials", broom] => :trials(:broom(parse_broom(broom)))
    ["help"] | ["?"] => :help
    ["quit"] => :quit
    else => fail Unclear { hint: "That isn't a command. Type help to see them." }
  }
}

expect parse("  BROOMS ") == :brooms
expect parse("Ride Nettle") == :mount(:nettle, :ordinary)
expect parse("Trial Nettle") == :mount(:nettle, :trial)
expect parse("trials") == :trials(:totals) and parse("trials nettle") == :trials(:broom(:nettle))
expect parse("ride mop") fails Unclear { .. }
expect parse(" Call  Go LEFT! ") == :call("Go LEFT!")
expect parse("call a\rTick 2") fails Unclear { .. }
expect parse(" Sign \t sign  ME ") == :sign("sign  ME") and parse("sign \t ") == :sign(none)
expect parse("study nettle ann after llf") == :study(:nettle, "ann", "LLF")
expect parse("study nettle after up") fails Unclear { .. }
expect parse("brooms now") fails Unclear { .. }
expect parse_name(" Ann7 ") == "ann7"

test "a name that could mislead is refused" {
  expect parse_name(
    each("", "a b", "ann:", "é", "Nettle", "anyone", "seventeenletterss")
  ) fails Unclear { .. }
}
