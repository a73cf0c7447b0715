import random
import ./bounds
import ./fixtures
import ./model
import ./stage { full_search }

fn find_example(season: Season, question: Question) -> Results? {
  if full_search(season, question).answer is :yes(results) { results } else { none }
}

test "a team is out if its rivals can't all lose, because they play each other" {
  season = fixtures.rivals_meet()
  question = Question { team: 2, goal: :level }
  expect not bounds.rules_out(season, question)
  expect find_example(season, question) is none
}

test "the point for an overtime loss can keep a team from clinching" {
  question = Question { team: 2, goal: :miss }
  expect find_example(fixtures.rivals_meet("spots=2 win=2"), question) is none
  expect find_example(fixtures.rivals_meet("spots=2 win=2 ot_loss=1"), question)
    is some([:home_ot | :away_ot])
}

test "when a tie gives out fewer points than a win, a team can need every game tied" {
  season = fixtures.season_of(
    "spots=1 win=3 tie=1",
    """
      TEAM a 10
      TEAM b 10
      TEAM c 10
      TEAM d 13
      GAME g1 a b
      GAME g2 b c
      GAME g3 c a
      """,
  )
  expect find_example(season, Question { team: 3, goal: :through }) == [:tie, :tie, :tie]
}

test "the search agrees with playing out every ending" (seed: Int, has_tiebreaks: Bool) {
  season = fixtures.close_race(seed, has_tiebreaks)
  model.expect_agreement(season, question => find_example(season, question))
}

test "points alone settle every question in a league without tiebreaks" (seed: Int) {
  season = fixtures.close_race(seed)
  for question in model.all_questions(season) {
    expect try_points(season, question) is not :open(_)
  }
}

test "a team can need to win in overtime, so that the loser's point makes three teams level" {
  season = fixtures.season_of(
    "spots=1 win=2 ot_loss=1 tiebreak=head_to_head",
    "TEAM us 18\nTEAM a 20\nTEAM b 19\nMET us a 0 2\nMET us b 4 0\nGAME g1 us b",
  )
  expect find_example(season, Question { team: 0, goal: :through }) == [:home_ot]
}

test "a team can need a rival to win in overtime, though that gives away an extra point" {
  season = fixtures.season_of(
    "spots=1 win=2 ot_loss=1 tiebreak=regulation_wins",
    "TEAM us 20 9 7\nTEAM a 18 8 6\nTEAM b 18 8 7\nGAME g1 a b",
  )
  expect find_example(season, Question { team: 0, goal: :through }) == [:home_ot]
}

test "an example is found at once when hundreds of games have to be mostly ties" {
  var lines = List.filled_by(20, i => "TEAM t{i} 0")
  for game in 0..600 {
    lines.push("GAME g{game} t{game % 20} t{(game + 1 + game / 20 % 19) % 20}")
  }

  season =
    fixtures.season_of("spots=1 win=3 tie=1", "{lines.join("\n")}\nTEAM us {each(61, 65, 75)}")
  expect find_example(season, Question { team: 20, goal: :through }) is not none
}

// In these systems, some ways to split a game's load aren't real outcomes.
const uneven_systems: List<Text> = ["win=3 tie=1", "win=5 tie=3", "win=5 ot_win=3 ot_loss=1"]

test "it also agrees when a finished team depends on six games among a few rivals" (seed: Int) {
  var rng = random.new(seed)
  rivals = 3 + rng.below(2)
  var lines = List.filled_by(rivals, i => "TEAM t{i} {rng.below(4)}")
  lines.push("TEAM us {4 + rng.below(9)}")
  for game in 0..6 {
    lines.push("GAME g{game} t{game % rivals} t{(game + 1 + rng.below(rivals - 1)) % rivals}")
  }

  system = uneven_systems[rng.below(uneven_systems.size)]
  season = fixtures.season_of("spots={1 + rng.below(rivals)} {system}", lines.join("\n"))
  model.expect_agreement(season, question => find_example(season, question))
}
