// A seed, such as lunch-4821, is all that a friend needs to get the same palace.
import fnv
import random

// A size of palace. `columns` and `rows` count rooms. The rest is about its best route, which has
// at most `moves` moves and at least `throws` throws, one of which has at least `bounces` bounces.
pub table Course | columns: Int | rows: Int | customers: Int | moves: Int | throws: Int
    | bounces: Int {
  snack   | 3 | 2 | 2 | 35  | 3 | 1
  lunch   | 3 | 3 | 3 | 60  | 5 | 1
  banquet | 4 | 3 | 5 | 120 | 7 | 2
}

// It's printed as it is, and has to survive being read aloud or pasted into a shell.
pub type Name = Text where not it.is_empty() and it.bytes.all(byte => is_name_byte(byte))

fn is_name_byte(byte: u8) -> Bool { byte is 'a'..='z' | '0'..='9' | '-' }

pub data Seed { course: Course, name: Name }

// Reads COURSE-NAME, a NAME for a lunch, or a COURSE that's given `fresh_number` as its name.
// Capitals make no difference.
pub fn parse(text: Str, fresh_number: Size) -> Seed {
  lower = text.lower_ascii()
  (first, rest) = lower.cut('-')
  course = Course.from_name(first) else return Seed { course: :lunch, name: parse_name(lower) }
  if rest is some("") { fail Flaw.unnamed }
  Seed { course, name: parse_name(rest else "{fresh_number}") }
}

fn parse_name(text: Str) -> Name { Name.of(text) else fail Flaw.misspelled }

// Why a seed is refused.
pub type Flaw = misspelled | unnamed

pub Flaw is Shown {
  fn text(self) -> LogLine {
    match self {
      :misspelled => "a seed is made of letters, digits and dashes"
      :unnamed => "a seed needs a name after its size and dash"
    }
  }
}

// Reads a seed that names one palace, which a COURSE by itself doesn't.
pub fn parse_full(text: Str) -> Seed? {
  if Course.from_name(text.lower_ascii()) is not none { return none }
  parse(text, fresh_number: 0) catch _ { none }
}

pub fn Seed.text(self) -> Text { "{@course.name}-{@name}" }

pub fn Seed.rng(self) -> random.Rng { random.new(fnv.hash_64(@text())) }
