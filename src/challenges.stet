// A challenge is a seed and the route that finished its palace, written as SEED:DIGITS, or as
// SEED:DIGITS:NAME if it's signed.
import ./courier { Courier, Move, Turn }
import ./names { Name }
import ./palace { Palace }
import ./routes
import ./runs
import ./seeds { Seed }

pub data Challenge { seed: Seed, route: List<Move>, name: Name? = none }

// Why a challenge is refused. Moves are counted from 1.
pub type Flaw = misspelled | impossible_move(Size) | unfinished

pub Flaw is Shown {
  fn text(self) -> LogLine {
    match self {
      :misspelled => "a challenge is a full seed, a colon and digits from 1 to 9"
      :impossible_move(number) => "move {number} of that challenge can't be made"
      :unfinished => "that challenge leaves a customer waiting"
    }
  }
}

pub fn Challenge.text(self) -> Text {
  unsigned = "{@seed.text()}:{routes.to_digits(@route)}"
  if @name is some(name) { "{unsigned}:{name}" } else { unsigned }
}

// Whether the word has a second colon, after which everything is a name.
pub fn is_signed(word: Str) -> Bool { word.count(":") >= 2 }

pub fn parse(text: Str) -> Challenge? {
  (seed, some(rest)) = text.cut(':') else return none
  (digits, ending) = rest.cut(':')
  if digits.is_empty() { return none }
  Challenge {
    seed: try seeds.parse_full(seed),
    route: try routes.from_digits(digits),
    name: if ending is some(name) { try names.parse(name) } else { none },
  }
}

// A friend reads just the seed, the route and the name that were written.
pub proof fn reads_back(challenge: Challenge) {
  require not challenge.route.is_empty()
  claim parse(challenge.text()) == challenge
}

// Makes the route from the kitchen, and returns its turns if it finishes the palace.
pub fn replay(plan: Palace, route: [Move]) -> List<Turn> {
  claim succeeds == runs.is_complete(plan, route)
  claim if succeeds { runs.is_record(plan, route, result) }

  // A refusal names the first move that can't be made, if there is one.
  claim if fails flaw {
    match flaw {
      :impossible_move(number) => 1 <= number <= route.size
        and runs.last_turn(plan, route[..number - 1]) is not none
        and runs.last_turn(plan, route[..number]) is none
      :unfinished => runs.last_turn(plan, route) is not none
      :misspelled => false
    }
  }

  var state = Courier.new(plan), turns = List<Turn>()
  for made, move in route {
    invariant runs.last_turn(plan, route[..made]) is some(last) and last.courier == state
    invariant runs.is_record(plan, route[..made], turns)

    proof runs.starts_legally(plan, route, made + 1)
    if state.is_finished() { fail Flaw.impossible_move(made + 1) }
    turn = courier.step(plan, state, move) catch _ { fail Flaw.impossible_move(made + 1) }
    turns.push(turn)
    state = turn.courier
  }

  if not state.is_finished() { fail Flaw.unfinished }
  turns
}
