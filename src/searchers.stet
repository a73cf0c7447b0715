// Runs the searches in the background. Each team has a task of its own, and the work is done on
// helper threads, so a hard question holds up neither the clients nor the other teams.
import cores
import semaphore
import tasks
import server/rules
import ./finding { Finding }
import ./league { max_teams }
import ./questions { Question }
import ./season { Season }
import ./state { Snapshot, database }
import ./verdict

// Searches wait in line for a helper thread, and those on tiebreaks are the likeliest to be long.
// So they take turns, which leaves a thread for the questions that points alone can settle.
shared port TiebreakTurns = semaphore.Semaphore

// Samples are taken one at a time, so that they can't crowd out the searches either.
shared port SampleTurns = semaphore.Semaphore

// Most searches are over in this time, and cost less than a sample would.
const head_start = 200ms

// Returns when it's canceled. `limit` is the processor time that each search gets.
pub fn run(limit: Duration) {
  with TiebreakTurns = semaphore.Semaphore.new(max(cores.count() - 1, 1)),
      SampleTurns = semaphore.Semaphore.new(1) {
    _ = tasks.map_index(max_teams, team => serve_team(Size(team), limit))
  }
}

fn serve_team(team: Size, limit: Duration) {
  while wait_for_board(snapshot => next_question(snapshot, team) is not none) is some(start) {
    question = next_question(start, team) else panic("that's what was waited for")

    found = tasks.cancel_when(
      () => settle(limit, start, question),
      () => _ = wait_for_board(now => should_stop(question, start, now)),
    )
    if found is some(finding) { report(finding) }
  }
}

// Returns none if it's canceled. A question is only undecided once its search and its sample have
// both failed to answer it.
fn settle(limit: Duration, start: Snapshot, question: Question) -> Finding? {
  (searched, sampled) = tasks.all(
    () => stop_other_if_decided(search_in_full(limit, start, question)),
    () => stop_other_if_decided(sample_later(limit, start.board.season, question)),
  )
  if is_decided(searched) { return searched }
  if is_decided(sampled) { return sampled }
  if tasks.is_canceled() { none } else { searched }
}

fn is_decided(found: Finding?) -> Bool {
  found is some(finding) and finding.answer is not :undecided
}

fn stop_other_if_decided(take found: Finding?) -> Finding? {
  if is_decided(found) { tasks.cancel_siblings() }
  found
}

fn sample_later(limit: Duration, season: Season, question: Question) -> Finding? {
  if tasks.sleep(min(head_start, limit)) is not :woke { return none }
  semaphore.with_permit(
    SampleTurns,
    () => search_within(limit, season, question, :sample),
  ) catch _ {
    none
  }
}

// Returns none if it's canceled.
fn search_in_full(limit: Duration, start: Snapshot, question: Question) -> Finding? {
  season = start.board.season
  if search_within(limit, season, question, :points) is some(finding) { return finding }

  (by_tiebreaks, by_points) = tasks.race(
    () => {
      semaphore.with_permit(
        TiebreakTurns,
        () => search_within(limit, season, question, :tiebreaks),
      ) catch _ {
        none
      }
    },
    () => retry_on_points(limit, start, question),
  )
  by_points else by_tiebreaks
}

// A score may let points settle a question while its search on tiebreaks runs on. Returns none if
// it's canceled before one does.
fn retry_on_points(limit: Duration, start: Snapshot, question: Question) -> Finding? {
  var tried = copy start.board.season.finals
  while wait_for_board(now => now.edition == start.edition and now.board.season.finals != tried)
      is some(now) {
    found = search_within(limit, now.board.season, question, :points)
    if is_decided(found) { return found }
    tried = now.board.season.finals
  }

  none
}

// Whether to give up on a search that began at `start`.
fn should_stop(question: Question, start: Snapshot, now: Snapshot) -> Bool {
  // A score doesn't stop the search that a verdict is waiting for, and no search outlives its use.
  // It's of no use once a score that it began with has been taken back.
  claim if now.edition == start.edition
      and question.team < now.board.season.league.teams.size
      and now.board.season.includes(start.board.season.finals) {
    result == (verdict.next_question(now.board, question.team) != question)
  } else {
    result
  }

  now.edition != start.edition
    or next_question(now, question.team) != question
    or not now.board.season.has_scores(start.board.season.finals)
}

fn next_question(snapshot: Snapshot, team: Size) -> Question? {
  claim (result is not none)
    == (team < snapshot.board.season.league.teams.size
      and verdict.of(snapshot.board, team) is :searching(_))

  if team >= snapshot.board.season.league.teams.size { return none }
  verdict.next_question(snapshot.board, team)
}

type Depth = sample | points | tiebreaks

// Returns none if it's canceled, or if it only looked at a sample or at points, and that isn't
// enough.
fn search_within(limit: Duration, season: Season, question: Question, depth: Depth) -> Finding? {
  claim if result is some(finding) { finding.season == season and finding.question == question }

  tasks.isolated(
    limits: tasks.Limits { cpu: :total(limit) },
    () => try cores.compute(() => search_to(depth, season, question)),
  ) catch stop {
    match stop.reason {
      // The runtime has logged why the search was stopped.
      :cpu | :memory | :panic => Finding.undecided(season, question)
      :canceled | :shutdown => none
    }
  }
}

fn search_to(depth: Depth, season: Season, question: Question) -> Finding? {
  claim if result is some(finding) { finding.season == season and finding.question == question }

  match depth {
    :sample => Finding.by_sample(season, question)
    :points => Finding.by_points(season, question)
    :tiebreaks => Finding.by_search(season, question)
  }
}

fn report(finding: Finding) {
  database.change(rules.no_caller(), (draft, _) => draft.record_finding(finding)) catch e {
    if tasks.is_canceled() { return }
    Log.line("can't record an answer, so it will be searched for again: {e}")
    _ = tasks.sleep(1s)
  }
}

// Returns the first snapshot that passes the test, or none if it's canceled.
fn wait_for_board(is_wanted: fn(Snapshot) -> Bool) -> Snapshot? {
  while tasks.may_wait() {
    latest = database.state().latest()
    if latest is some(snapshot) and is_wanted(snapshot) { return latest }
    change = state.watch_after(latest?.revision)
    _ = change.key.wait_until(forever, () => change.is_due())
  }

  none
}
