// Why a verdict that a score doesn't spoil is still the team's verdict afterward.
part of verdict

pub proof fn an_unspoiled_verdict_stays(before: Board, after: Board, team: Size, told: Verdict) {
  require team < before.season.league.teams.size, after.keeps_answers_of(before)
  require told.agrees_with(of(before, team), before.season), is_unspoiled(after.season, team, told)
  claim told.agrees_with(of(after, team), after.season)

  through = Question { team, goal: :through }
  level = Question { team, goal: :level }
  miss = Question { team, goal: :miss }
  match told {
    :clinched(_, results) => {
      if before.answer(through) is :yes(good) {
        prove can_end_with(before.season, after.season.with_finals(good))
        prove still_works(after.season, through, good)
        an_example_stays(before, after, through, results)
      }
    }
    :alive(good, bad) => {
      an_example_stays(before, after, through, good)
      an_example_stays(before, after, miss, bad)
    }
    :tiebreak(_, results) => an_example_stays(before, after, level, results)
    :eliminated(_) | :searching(_) | :undecided(_) => {}
  }
}

proof fn an_example_stays(before: Board, after: Board, question: Question, told: Results) {
  require question.team < before.season.league.teams.size, after.keeps_answers_of(before)
  claim if before.answer(question) is :yes(results)
      and before.season.agrees_on_games_left(told, results)
      and (still_works(after.season, question, told)
        or still_works(after.season, question, results)) {
    after.answer(question) is :yes(kept) and after.season.agrees_on_games_left(told, kept)
  }

  if before.answer(question) is :yes(results)
      and before.season.agrees_on_games_left(told, results) {
    prove after.season.with_finals(told) == after.season.with_finals(results)
  }
}
