// Lists of moves, and the letters that they're typed with.
import ./courier { Move }

data Key { letter: Char, move: Move }

const keys = [
  Key { letter: 'w', move: :walk(:north) },
  Key { letter: 'a', move: :walk(:west) },
  Key { letter: 's', move: :walk(:south) },
  Key { letter: 'd', move: :walk(:east) },
  Key { letter: '.', move: :wait },
  Key { letter: 'W', move: :sprint(:north) },
  Key { letter: 'A', move: :sprint(:west) },
  Key { letter: 'S', move: :sprint(:south) },
  Key { letter: 'D', move: :sprint(:east) },
]

pub const all_moves: List<Move> = keys.map(key => key.move)

// Ignores spaces. Returns none if any other character isn't a move.
pub fn parse(text: Str) -> List<Move>? {
  var route = List<Move>()
  for letter in text.chars {
    if letter.is_space() { continue }
    key = try keys.first_where(key => key.letter == letter)
    route.push(key.move)
  }

  route
}

pub fn spell(route: [Move]) -> Text {
  var text = ""
  for move in route {
    key = keys.first_where(key => key.move == move) else panic("every move has a key")
    text.push_char(key.letter)
  }

  text
}

expect parse("w D.") == [:walk(:north), :sprint(:east), :wait]
expect parse("wax") is none

test "a route reads back as it was spelled" (route: List<Move>) {
  expect parse(spell(route)) == route
}
