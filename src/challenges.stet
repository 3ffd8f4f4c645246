// A challenge is a seed and the route that finished its palace, written as SEED:DIGITS.
import ./courier { Move }
import ./routes
import ./seeds { Seed }

pub data Challenge { seed: Seed, route: List<Move> }

pub fn Challenge.text(self) -> Text { "{@seed.text()}:{routes.to_digits(@route)}" }
