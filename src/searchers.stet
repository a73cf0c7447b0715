// Runs the searches in the background. Each team has a task of its own, and the work is done on
// helper threads, so a hard question holds up neither the clients nor the other teams.
import cores
import tasks
import server/rules
import ./finding { Finding }
import ./league { max_teams }
import ./questions { Question }
import ./season { Season }
import ./state { Snapshot, database }
import ./verdict

// Returns when it's canceled. `limit` is the processor time that each search gets.
pub fn run(limit: Duration) {
  _ = tasks.map_index(max_teams, team => serve_team(Size(team), limit))
}

fn serve_team(team: Size, limit: Duration) {
  while wait_for_board(snapshot => next_question(snapshot, team) is not none) is some(start) {
    question = next_question(start, team) else panic("that's what was waited for")

    found = tasks.cancel_when(
      () => search_within(limit, start.board.season, question),
      () => _ = wait_for_board(now => should_stop(question, start, now)),
    )
    if found is some(finding) { report(finding) }
  }
}

// Whether to give up on a search that began at `start`.
fn should_stop(question: Question, start: Snapshot, now: Snapshot) -> Bool {
  // A score doesn't stop the search that a verdict is waiting for, and no search outlives its use.
  claim if now.edition == start.edition and question.team < now.board.season.league.teams.size {
    result == (verdict.next_question(now.board, question.team) != question)
  } else {
    result
  }

  now.edition != start.edition or next_question(now, question.team) != question
}

fn next_question(snapshot: Snapshot, team: Size) -> Question? {
  claim (result is not none)
    == (team < snapshot.board.season.league.teams.size
      and verdict.of(snapshot.board, team) is :searching(_))

  if team >= snapshot.board.season.league.teams.size { return none }
  verdict.next_question(snapshot.board, team)
}

// Returns none if it's canceled.
fn search_within(limit: Duration, season: Season, question: Question) -> Finding? {
  claim if result is some(finding) { finding.season == season and finding.question == question }

  tasks.isolated(
    limits: tasks.Limits { cpu: :total(limit) },
    () => cores.compute(() => Finding.by_search(season, question)),
  ) catch stop {
    match stop.reason {
      // The runtime has logged why the search was stopped.
      :cpu | :memory | :panic => Finding.undecided(season, question)
      :canceled | :shutdown => none
    }
  }
}

fn report(finding: Finding) {
  database.change(rules.no_caller(), (draft, _) => draft.record_finding(finding)) catch e {
    if tasks.is_canceled() { return }
    Log.line("can't record an answer, so it will be searched for again: {e}")
    _ = tasks.sleep(1s)
  }
}

// Returns the first snapshot that passes the test, or none if it's canceled.
fn wait_for_board(is_wanted: fn(Snapshot) -> Bool) -> Snapshot? {
  while tasks.may_wait() {
    latest = database.state().latest()
    if latest is some(snapshot) and is_wanted(snapshot) { return latest }
    change = state.watch_after(latest?.revision)
    _ = change.key.wait_until(forever, () => change.is_due())
  }

  none
}
