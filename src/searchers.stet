// Runs the searches in the background. Each team has a task of its own, and the work is done on
// helper threads, so a hard question holds up neither the clients nor the other teams.
//
// A question is tried in these stages, and the first answer cancels the rest:
// 1. It's searched on points alone.
// 2. If that leaves it open, it takes its turn to be searched on tiebreaks. Meanwhile, each new
//    score has it searched on points again.
// 3. Beside those, once they've had a head start, it's tried on a sample of endings.
// It's undecided if the searches and the sample have all ended without an answer.
import cores
import semaphore
import tasks
import server/rules
import ./finding { Finding }
import ./league { max_teams }
import ./questions { Question }
import ./season { Season }
import ./stage { Trial }
import ./state { Snapshot, database }
import ./verdict

// Searches wait in line for a helper thread, and those on tiebreaks are the likeliest to be long.
// So they take turns, which leaves a thread for the questions that points alone can settle.
shared port TiebreakTurns = semaphore.Semaphore

// Samples are taken one at a time, so that they can't crowd out the searches either.
shared port SampleTurns = semaphore.Semaphore

// Most searches are over in this time, and cost less than a sample would.
const head_start = 200ms

// Returns when it's canceled. `limit` is the processor time that each search gets.
pub fn run(limit: Duration) {
  with TiebreakTurns = semaphore.Semaphore.new(max(cores.count() - 1, 1)),
      SampleTurns = semaphore.Semaphore.new(1) {
    _ = tasks.map_index(max_teams, team => serve_team(Size(team), limit))
  }
}

fn serve_team(team: Size, limit: Duration) {
  while wait_for_board(snapshot => next_question(snapshot, team) is not none) is some(start) {
    question = next_question(start, team) else panic("that's what was waited for")

    found = tasks.cancel_when(
      () => settle(limit, start, question),
      () => _ = wait_for_board(now => should_stop(question, start, now)),
    )
    if found is some(finding) { report(finding) }
  }
}

// Returns none if it's canceled.
fn settle(limit: Duration, start: Snapshot, question: Question) -> Finding? {
  season = start.board.season
  (searched, sampled) = tasks.all(
    () => cancel_other_if_answered(search_points_then_tiebreaks(limit, start, question)),
    () => cancel_other_if_answered(sample_after_head_start(limit, season, question)),
  )
  if searched is :answered(finding) { return finding }
  if sampled is :answered(finding) { return finding }
  if searched is :canceled or tasks.is_canceled() { return none }
  Finding.undecided(season, question)
}

fn cancel_other_if_answered(take trial: Trial) -> Trial {
  if trial is :answered(_) { tasks.cancel_siblings() }
  trial
}

fn search_points_then_tiebreaks(limit: Duration, start: Snapshot, question: Question) -> Trial {
  season = start.board.season
  on_points = stage.run(:points, season, question, limit)
  :needs_tiebreaks(hopeful) = on_points else return on_points

  (on_tiebreaks, retried) = tasks.race(
    () => in_turn(TiebreakTurns, () => stage.run(:tiebreaks(hopeful), season, question, limit)),
    () => retry_points_after_scores(limit, start, question),
  )
  if retried is :answered(_) { retried } else { on_tiebreaks }
}

// A score may let points settle a question while its search on tiebreaks runs on. This goes on
// until one does, or it's canceled.
fn retry_points_after_scores(limit: Duration, start: Snapshot, question: Question) -> Trial {
  var tried = copy start.board.season.finals
  while wait_for_board(now => now.edition == start.edition and now.board.season.finals != tried)
      is some(now) {
    trial = stage.run(:points, now.board.season, question, limit)
    if trial is :answered(_) { return trial }
    tried = now.board.season.finals
  }

  :canceled
}

fn sample_after_head_start(limit: Duration, season: Season, question: Question) -> Trial {
  if tasks.sleep(min(head_start, limit)) is not :woke { return :canceled }
  in_turn(SampleTurns, () => stage.run(:sample, season, question, limit))
}

fn in_turn(turns: port semaphore.Semaphore, work: fn() -> Trial) -> Trial {
  semaphore.with_permit(turns, work) catch _ { :canceled }
}

// Whether to give up on a search that began at `start`.
fn should_stop(question: Question, start: Snapshot, now: Snapshot) -> Bool {
  // A score doesn't stop the search that a verdict is waiting for, and no search outlives its use.
  // It's of no use once a score that it began with has been taken back.
  claim if now.edition == start.edition
      and question.team < now.board.season.league.teams.size
      and now.board.season.has_scores_spec(start.board.season.finals) {
    result == (verdict.next_question(now.board, question.team) != question)
  } else {
    result
  }

  now.edition != start.edition
    or next_question(now, question.team) != question
    or not now.board.season.has_scores(start.board.season.finals)
}

fn next_question(snapshot: Snapshot, team: Size) -> Question? {
  claim (result is not none)
    == (team < snapshot.board.season.league.teams.size
      and verdict.of(snapshot.board, team) is :searching(_))

  if team >= snapshot.board.season.league.teams.size { return none }
  verdict.next_question(snapshot.board, team)
}

fn report(finding: Finding) {
  database.change(rules.no_caller(), (draft, _) => draft.record_finding(finding)) catch e {
    if tasks.is_canceled() { return }
    Log.line("can't record an answer, so it will be searched for again: {e}")
    _ = tasks.sleep(1s)
  }
}

// Returns the first snapshot that passes the test, or none if it's canceled.
fn wait_for_board(is_wanted: fn(Snapshot) -> Bool) -> Snapshot? {
  while tasks.may_wait() {
    latest = database.state().latest()
    if latest is some(snapshot) and is_wanted(snapshot) { return latest }
    change = state.watch_after(latest?.revision)
    _ = change.key.wait_until(forever, () => change.is_due())
  }

  none
}
