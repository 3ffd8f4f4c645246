// Turns a seed or a challenge into a game.
import ./challenges
import ./games { Game }
import ./races
import ./runs
import ./seeds

// Starts the game that a seed or a challenge names, for the command line or for `new`.
pub fn start_game(text: Str, fresh_number: Size) -> Game {
  // A challenge is accepted exactly when its route finishes the palace that its seed always makes.
  claim if text.has(':') {
    succeeds
      == (challenges.parse(text) is some(challenge)
        and runs.is_complete(races.generate(challenge.seed).palace, challenge.route))
  }

  claim if succeeds and challenges.parse(text) is some(challenge) {
    result.race == races.generate(challenge.seed)
      and result.friend?.run.route == challenge.route
      and result.friend?.name == challenge.name
  }

  claim if succeeds {
    result.route.is_empty() and (result.friend is not none) == text.has(':')
  }

  if text.has(':') {
    challenge = challenges.parse(text) else fail challenges.Flaw.misspelled
    race = races.generate(challenge.seed)
    Game.against_friend(race, challenge.route, challenge.name) catch flaw {
      fail challenges.Flaw.bad_route(flaw)
    }
  } else {
    Game.new(races.generate(seeds.parse(text, fresh_number)))
  }
}

// A name can't get a challenge accepted or refused, or change its palace, its score or its ghost.
pub proof fn name_changes_no_race(challenge: challenges.Challenge) {
  require not challenge.route.is_empty()

  spec unsigned = challenges.Challenge { ..challenge, name: none }
  claim (start_game(challenge.text(), 0) returns _) == (start_game(unsigned.text(), 0) returns _)
  claim if start_game(challenge.text(), 0) returns named
      and start_game(unsigned.text(), 0) returns plain {
    named.race == plain.race
      and named.friend?.run.route == plain.friend?.run.route
      and named.friend?.run.turns == plain.friend?.run.turns
  }

  challenges.reads_back(challenge)
  challenges.reads_back(unsigned)

  // Each call that one game makes to start also returns for the other.
  prove challenges.parse(challenge.text()) returns _
  prove if start_game(challenge.text(), 0) returns _ or start_game(unsigned.text(), 0) returns _ {
    races.generate(challenge.seed) returns _
      and Game.against_friend(
        races.generate(challenge.seed),
        challenge.route,
        challenge.name,
      ) returns _
      and Game.against_friend(races.generate(challenge.seed), challenge.route) returns _
  }
}
