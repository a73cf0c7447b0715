// What's known about every team's questions, and how that carries over when a score comes in or is
// taken back.
import ./bounds
import ./finding { Finding }
import ./points { Outcome }
import ./questions {
  Goal, Question, Results, check_example, is_example, is_impossible, is_ruled_out_by,
}
import ./rejection { Rejection }
import ./season { Finals, Season }

// How a question was shown to have no example.
pub type Method = bounds | search

// A no rests on the scores that were in when it was shown, and on none that came later.
pub type Answer = yes(Results) | no(method: Method, rests_on: Finals) | searching | undecided

pub spec fn is_right(season: Season, question: Question, answer: Answer) -> Bool {
  match answer {
    :yes(results) => is_example(season, question, results)
    :no(_, scores) => is_impossible(season, question)
      and season.has_scores_spec(scores)
      and is_ruled_out_by(season.league, scores, question)
    :searching | :undecided => true
  }
}

pub data Entry { question: Question, answer: Answer }

pub type Board { pub readonly season: Season, pub readonly entries: List<Entry> }
  // **Evidence.** Every answer on the board is right for the season as it stands.
  claim every entry in @entries {
    entry.question.team < @season.league.teams.size
      and is_right(@season, entry.question, entry.answer)
  }
  // Each of a team's questions has exactly one entry.
  claim @entries.size == goal_count * @season.league.teams.size
  claim every at, entry in @entries { position(entry.question) == at }

const goal_count = Goal.all.size

// Where a question is among a board's entries.
pub fn position(question: Question) -> Int { goal_count * question.team + Int(question.goal) }

pub fn Board.new(take season: Season) -> Board {
  claim result.season == old season
  claim every entry in result.entries { entry.answer is not :undecided }

  entries = List.filled_by(goal_count * season.league.teams.size, at => {
    question = Question { team: at / goal_count, goal: Goal.all[at % goal_count] }
    Entry { question, answer: first_answer(season, question) }
  })

  Board { season, entries }
}

pub fn Board.answer(self, question: Question) -> Answer {
  require question.team < @season.league.teams.size
  claim @entries[position(question)] == Entry { question, answer: result }
  claim is_right(@season, question, result)

  @entries[position(question)].answer
}

// Returns the board after a final score, or none if the game already had that outcome.
pub fn Board.after_final(self, game: Size, outcome: Outcome) -> Board? fails Rejection {
  require game < @season.finals.size

  claim succeeds
    == (@season.league.scoring.allows(outcome) and (@season.finals[game] else outcome) == outcome)
  claim if succeeds {
    match result {
      some(next) => @season.finals[game] is none
        and next.season.league == @season.league
        and next.season.finals == @season.finals.with_item_at(game, outcome)
      none => @season.finals[game] == outcome
    }
  }

  // **Restarts.** A score leaves an answer in place unless it spoils that answer's evidence.
  claim if succeeds and result is some(next) { next.keeps_answers_of(self) }

  var season = copy @season
  if not season.record(game, outcome) { return none }

  entries = @entries.map(entry => {
    Entry { ..entry, answer: carry_over(@season, season, entry.question, entry.answer) }
  })

  Board { season, entries }
}

// Returns the board once a score has been taken back.
pub fn Board.after_undo(self, game: Size, outcome: Outcome) -> Board fails Rejection {
  require game < @season.finals.size

  claim succeeds == (@season.finals[game] == outcome)
  claim if succeeds { result.season.lacks_only_spec(@season, game) }

  // **Slips.** Taking a score back leaves in place every answer that didn't rest on it.
  claim if succeeds { result.keeps_answers_without(self, game) }

  var season = copy @season
  season.undo(game, outcome)

  entries = @entries.map(entry => {
    Entry { ..entry, answer: carry_back(@season, season, game, entry.question, entry.answer) }
  })

  Board { season, entries }
}

// Returns the board with a search's answer on it, or none if that's of no use any more. An answer
// that scores have overtaken is treated as if it had been on the board when they came in.
pub fn Board.after_search(self, finding: Finding) -> Board? {
  spec asked = position(finding.question)

  // **Findings.** A finding is taken whenever its question is waiting, unless it's for a season
  // that has been replaced. It changes nothing but that question's answer.
  claim (result is not none)
    == (@season.follows_spec(finding.season) and @answer(finding.question) is :searching)
  claim if result is some(next) {
    next.season == @season
      and every at, entry in @entries { at == asked or next.entries[at] == entry }
  }

  // Its answer goes up as it is, unless there has been a score that spoils it.
  claim if result is some(next) {
    if @season == finding.season {
      next.answer(finding.question) == finding.answer
    } else {
      is_kept_unless_spoiled(
        @season,
        finding.question,
        finding.answer,
        next.answer(finding.question),
      )
    }
  }

  if not @season.follows(finding.season) { return none }
  at = position(finding.question)
  if @entries[at].answer is not :searching { return none }

  var entries = copy @entries
  entries[at].answer = if @season.finals == finding.season.finals {
    finding.answer
  } else {
    carry_over(finding.season, @season, finding.question, finding.answer)
  }

  Board { season: @season, entries }
}

// Answers a question at once if that's easy, and otherwise leaves it to a search.
fn first_answer(season: Season, question: Question) -> Answer {
  require question.team < season.league.teams.size
  claim is_right(season, question, result) and result is not :undecided

  if bounds.rules_out(season, question) { return :no(:bounds, season.finals) }
  if bounds.obvious_example(season, question) is some(results) { :yes(results) } else { :searching }
}

// Whether this is the earlier board after some scores, with every answer that they didn't spoil.
pub spec fn Board.keeps_answers_of(self, earlier: Board) -> Bool {
  @season.follows_spec(earlier.season) and every at, entry in earlier.entries {
    @entries[at].question == entry.question
      and is_kept_unless_spoiled(@season, entry.question, entry.answer, @entries[at].answer)
  }
}

// A score can't spoil a no, since it only takes endings away. It spoils an example if that stops
// working once the real outcome is put in. A spoiled or undecided question is tried again.
pub spec fn is_kept_unless_spoiled(
  season: Season,
  question: Question,
  before: Answer,
  after: Answer,
) -> Bool {
  match before {
    :no(_, _) => after == before
    :yes(results) => results.size == season.finals.size
      and if is_example(season, question, season.with_finals(results)) {
        after is :yes(kept) and kept == season.with_finals(results)
      } else {
        after is not :undecided
      }
    :searching | :undecided => after is not :undecided
  }
}

fn carry_over(earlier: Season, season: Season, question: Question, answer: Answer) -> Answer {
  require question.team < season.league.teams.size
  proved require season.follows(earlier) and is_right(earlier, question, answer)
  claim is_right(season, question, result)
  claim is_kept_unless_spoiled(season, question, answer, result)

  match answer {
    :no(_, _) => return answer
    :yes(results) => {
      updated = season.with_finals(results)
      if check_example(season, question, updated) { return :yes(updated) }
    }
    :searching | :undecided => {}
  }

  first_answer(season, question)
}

// Whether this is the earlier board less one score, with every answer that didn't rest on it. No
// example does, since taking a score back only adds endings. The other questions are tried again.
pub spec fn Board.keeps_answers_without(self, earlier: Board, game: Size) -> Bool {
  @season.lacks_only_spec(earlier.season, game) and every at, entry in earlier.entries {
    @entries[at].question == entry.question
      and if stands_without(entry.answer, game) {
        @entries[at].answer == entry.answer
      } else {
        @entries[at].answer is not :undecided
      }
  }
}

pub spec fn stands_without(answer: Answer, game: Size) -> Bool {
  answer is :yes(_) or (answer is :no(_, scores) and game < scores.size and scores[game] is none)
}

fn carry_back(
  earlier: Season,
  season: Season,
  game: Size,
  question: Question,
  answer: Answer,
) -> Answer {
  require question.team < season.league.teams.size
  proved require season.lacks_only_spec(earlier, game) and is_right(earlier, question, answer)
  claim is_right(season, question, result)
  claim if stands_without(answer, game) { result == answer } else { result is not :undecided }

  match answer {
    :yes(_) => answer
    :no(_, scores) if scores[game] is none => answer
    :no(_, _) | :searching | :undecided => first_answer(season, question)
  }
}

// **One slip.** Whatever was impossible before a game had its score is still on the board once that
// score is taken back, however many others came in between.
pub proof fn a_slip_costs_no_impossibility(
  before: Board,
  slipped: Board,
  undone: Board,
  game: Size,
) {
  require slipped.keeps_answers_of(before), undone.keeps_answers_without(slipped, game)
  require before.season.finals[game] is none
  claim every at, entry in before.entries {
    if entry.answer is :no(_, _) { undone.entries[at] == entry }
  }
}
