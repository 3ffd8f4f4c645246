import ./routes
import ./sketch { at, sketch }

// Returns the map after these moves, without its colors or its rim.
fn map_after(plan: Palace, letters: Str, take splats: List<Point> = []) -> List<Text> {
  var state = Courier.new(plan)
  for move in routes.parse(letters) else panic("not a route") {
    state = courier.step(plan, state, move).courier
  }

  names: List<Text> = ["Ivy", "Mog"]
  rows = draw(Scene { palace: plan, courier: state, names, splats })
  rows[1..rows.size - 1].map(row => tui.format_runs(row[1..row.size - 1], :plain))
}

fn two_rooms() -> Palace { sketch(["K.4.#..a", "b...G..H"]) }

test "each kind of tile has its own look" {
  expect map_after(two_rooms(), "") == [`\@/ . (4) . ### .  . Ivy`, `Mog .  .  . >G< .  . [=]`]
  expect map_after(two_rooms(), "s")[1].starts_with("^_^")
}

test "a tilted trampoline shows its arrow" {
  expect Direction.all.map(tilt => trampoline_text(Trampoline { reach: 3, tilt }))
    == ["(3^", "<3)", "(3v", "(3>"]
}

test "a throw is previewed, then marked, and the marker counts down" {
  expect map_after(two_rooms(), "d")[0] == `POT\@/(4) . ### .  ?4Ivy`
  expect map_after(two_rooms(), "dd")[0] == `POT . _@_ + #+# +  X4Ivy`
  expect map_after(two_rooms(), "dds")[0] == `POT . (4)~o~#+# +  X3Ivy`
  expect map_after(two_rooms(), "ddsDD")[0] == `POT . (4) . ###~o~ X1Ivy`
  expect map_after(two_rooms(), "ddsDDw")[0] == `POT . (4) . ### . \@/Ivy`
}

test "a courier who is early still sees the countdown" {
  expect map_after(sketch(["K2.."]), "dD") == ["POT(2)~o~ @1"]
}

test "splatter covers floors and walls, but nothing that matters" {
  expect map_after(sketch(["K.#Ga"]), "", [at(2, 1), at(3, 1), at(4, 1), at(5, 1)])
    == [`\@/*%**%*>G<Ivy`]
}
