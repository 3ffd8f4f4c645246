// A challenge is a seed and the route that finished its palace, written as SEED:DIGITS, or as
// SEED:DIGITS:NAME if it's signed.
import ./courier { Move }
import ./names { Name }
import ./recordings
import ./routes
import ./seeds { Seed }

pub data Challenge { seed: Seed, route: List<Move>, name: Name? = none }

// Why a challenge is refused.
pub type Flaw = misspelled | bad_route(recordings.Flaw)

pub Flaw is Shown {
  fn text(self) -> LogLine {
    match self {
      :misspelled => "a challenge is a full seed, a colon and digits from 1 to 9"
      :bad_route(:impossible_move(number)) => "move {number} of that challenge can't be made"
      :bad_route(:unfinished) => "that challenge leaves a customer waiting"
    }
  }
}

pub fn Challenge.text(self) -> Text {
  unsigned = "{@seed.text()}:{routes.to_digits(@route)}"
  if @name is some(name) { "{unsigned}:{name}" } else { unsigned }
}

// Whether the word has a second colon, after which everything is a name.
pub fn is_signed(word: Str) -> Bool { word.count(":") >= 2 }

pub fn parse(text: Str) -> Challenge? {
  (seed, some(rest)) = text.cut(':') else return none
  (digits, ending) = rest.cut(':')
  if digits.is_empty() { return none }
  Challenge {
    seed: try seeds.parse_full(seed),
    route: try routes.from_digits(digits),
    name: if ending is some(name) { try names.parse(name) } else { none },
  }
}

// A friend reads just the seed, the route and the name that were written.
pub proof fn reads_back(challenge: Challenge) {
  require not challenge.route.is_empty()
  claim parse(challenge.text()) == challenge
}
