// The path that thrown soup takes through the air.
import ./palace { Direction, Palace, Point, Trampoline }

pub data Arc {
  // The soup is over one of these tiles after each move, and lands on the last.
  path: List<Point>,
  // The trampolines that keep it flying, in order, after the one that threw it.
  bounces: List<Point>,
}

pub fn Arc.landing(self) -> Point { @path.last() else panic("soup flies at least one tile") }

// Follows the soup of a courier who steps onto the trampoline at `start`, walking in `direction`.
//
// A trampoline stays slack for the rest of a throw once it has been used, so that soup can't circle
// between tilted ones forever. The sea stops the soup at the rim, so that its marker is on the map.
pub fn trace_throw(palace: Palace, start: Point, direction: Direction) -> Arc {
  require palace.tile(start) is :trampoline(_)
  claim result.path.size >= 1 and result.path[0] == start.toward(direction)

  var arc = Arc { path: [], bounces: [] }, soup = start, heading = direction
  :trampoline(first) = palace.tile(start) else panic("a throw starts on a trampoline")
  var tiles_left = Int(first.reach)
  loop {
    invariant if arc.path.is_empty() {
      soup == start and heading == direction
    } else {
      arc.path[0] == start.toward(direction)
    }

    soup = soup.toward(heading)
    arc.path.push(soup)
    tiles_left -= 1
    if palace.tile(soup) is :sea { return arc }
    if tiles_left > 0 { continue }

    :trampoline(next) = palace.tile(soup) else return arc
    if soup == start or arc.bounces.has(soup) { return arc }
    arc.bounces.push(soup)
    heading = next.tilt else heading
    tiles_left = next.reach
  }
}
