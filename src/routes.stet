// Lists of moves, the letters that they're typed with, and the digits that they're shared with.
import ./courier { Move }

data Key { letter: Char, digit: u8, move: Move }

// The solver tries moves in this order, so changing it would change the games of shared seeds.
const keys = [
  Key { letter: 'w', digit: '1', move: :walk(:north) },
  Key { letter: 'a', digit: '2', move: :walk(:west) },
  Key { letter: 's', digit: '3', move: :walk(:south) },
  Key { letter: 'd', digit: '4', move: :walk(:east) },
  Key { letter: '.', digit: '9', move: :wait },
  Key { letter: 'W', digit: '5', move: :sprint(:north) },
  Key { letter: 'A', digit: '6', move: :sprint(:west) },
  Key { letter: 'S', digit: '7', move: :sprint(:south) },
  Key { letter: 'D', digit: '8', move: :sprint(:east) },
]

pub const all_moves: List<Move> = keys.map(key => key.move)

// Ignores spaces. Returns none if any other character isn't a move.
pub fn parse(text: Str) -> List<Move>? {
  var route = List<Move>()
  for letter in text.chars {
    if letter.is_space() { continue }
    key = try keys.first_where(key => key.letter == letter)
    route.push(key.move)
  }

  route
}

pub fn spell(route: [Move]) -> Text {
  var text = ""
  for move in route { text.push_char(key_for(move).letter) }
  text
}

// Whether the text is the route, with 1 to 9 for w a s d W A S D and a wait.
pub spec fn is_in_digits(route: [Move], text: [u8]) -> Bool {
  text.size == route.size and every index, move in route { text[index] == digit_for(move) }
}

spec fn digit_for(move: Move) -> u8 {
  match move {
    :walk(:north) => '1'
    :walk(:west) => '2'
    :walk(:south) => '3'
    :walk(:east) => '4'
    :sprint(:north) => '5'
    :sprint(:west) => '6'
    :sprint(:south) => '7'
    :sprint(:east) => '8'
    :wait => '9'
  }
}

pub fn from_digits(text: Str) -> List<Move>? {
  claim (result is not none) == every digit in text.bytes { '1' <= digit <= '9' }
  claim if result is some(moves) { is_in_digits(moves, text) }

  var route = List<Move>()
  for digit in text.bytes {
    key = try keys.first_where(key => key.digit == digit)
    route.push(key.move)
  }

  route
}

pub fn to_digits(route: [Move]) -> Text {
  claim is_in_digits(route, result)

  var text = ""
  for move in route { text.push(key_for(move).digit) }
  text
}

fn key_for(move: Move) -> Key {
  keys.first_where(key => key.move == move) else panic("every move has a key")
}

expect parse("w D.") == [:walk(:north), :sprint(:east), :wait]
expect parse("wax") is none
expect parse("wasdWASD.").map(route => to_digits(route)) == "123456789"

test "a route reads back as it was spelled" (route: List<Move>) {
  expect parse(spell(route)) == route
  expect from_digits(to_digits(route)) == route
}
