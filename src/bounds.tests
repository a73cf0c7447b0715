import ./fixtures
import ./model

test "the bounds settle the teams that are far ahead or far behind" {
  season = fixtures.town()
  expect model.all_questions(season).filter(question => rules_out(season, question)) == [
    Question { team: 0, goal: :miss },
    Question { team: 3, goal: :through },
    Question { team: 3, goal: :level },
  ]
}

test "a team that can just draw level isn't ruled out" {
  season = fixtures.season_of("spots=1 win=2", "TEAM a 12\nTEAM b 10\nGAME g1 a b")
  expect rules_out(season, Question { team: 1, goal: :through })
  expect not rules_out(season, Question { team: 1, goal: :level })
  expect not rules_out(season, Question { team: 0, goal: :miss })
}

test "the obvious results have the team win its own games, or lose them" {
  season = fixtures.town()
  expect obvious_example(season, Question { team: 1, goal: :through }) == [:home, :away, :away]
  expect obvious_example(season, Question { team: 1, goal: :miss }) == [:away, :home, :away]
}

test "the quick answers agree with playing out every ending" (seed: Int, has_tiebreaks: Bool) {
  season = fixtures.close_race(seed, has_tiebreaks)
  reachable = model.reachable(season)
  for question in model.all_questions(season) {
    if rules_out(season, question) { expect not reachable.has(question) }
    if obvious_example(season, question) is some(results) {
      expect model.shows(season, question, results)
    }
  }
}
