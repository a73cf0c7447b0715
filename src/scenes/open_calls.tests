// What a call is told when it's opened, and as the standings change.
import random
import tasks
import server/scenarios { checkpoint, close, power_loss, send_sigterm, start, wait }
import /src/fixtures
import /src/main { with_server, with_town }
import /src/points { Outcome }
import /src/scoreboard { Scoreboard }
import /src/season { Season }
import /src/sheet
import /test/leagues { town }
import ./client { ask_all, goals, receive, replace_league, send, sign_in, version_of }

with scenarios

test "an easy question is answered at once, and again after a restart" {
  with_town(() => {
    expect send("fan", "ASK beers") == "ERR unknown_team"
    expect send("official", "FINAL g1 3 2\nFINAL g2 0 1") == "OK\nOK"
    expect send("fan", "ASK otters") == "CALL otters clinched by=bounds through=g3:away"

    power_loss()
    start([])
    expect send("another-fan", "ASK hawks") == "CALL hawks eliminated by=bounds"
  })
}

test "playing out the results that a team was given really puts it through" {
  with_town(() => {
    team = each("bears", "otters", "hawks")
    told = send("fan", "ASK {team}")
    through = told.words().filter_map(word => word.strip_prefix("through=")).first()
      else panic("the team was given no results")
    for result in through.split(',') {
      score = result.replace(":home", " 1 0").replace(":away", " 0 1").replace("_ot", " OT")
      expect send("official", "FINAL {score}") == "OK"
    }

    expect not send("official", "SHOW").contains("GAME")
    expect send("official", "ASK {team}") == "CALL {team} clinched by=bounds through="
  })
}

test "a score is pushed only to the calls whose evidence it spoils" {
  with_town(() => {
    expect send("scoreboard", ask_all) == """
      CALL bears clinched by=bounds through=g1:away,g2:home,g3:away
      CALL otters alive through=g1:home,g2:away,g3:away miss=g1:away,g2:home,g3:away
      CALL hawks alive through=g1:away,g2:away,g3:home miss=g1:home,g2:away,g3:away
      CALL wolves eliminated by=bounds
      """

    // No example had this outcome, but they all still work with it.
    expect send("official", "FINAL g2 3 2 OT") == "OK"
    expect receive("scoreboard") == ""

    // The hawks needed this game, and the otters' examples didn't.
    expect send("official", "FINAL g3 1 4") == "OK"
    expect receive("scoreboard") == "CALL hawks tiebreak by=bounds level=g1:away"
  })
}

test "calls stay open through an UNDO, and are told results that include its game" {
  with_town(() => {
    expect send("official", "FINAL g1 3 2") == "OK"
    expect send("scoreboard", "ASK bears\nASK hawks\nASK wolves") == """
      CALL bears clinched by=bounds through=g2:home,g3:away
      CALL hawks eliminated by=bounds
      CALL wolves eliminated by=bounds
      """

    expect send("official", "UNDO g1 3 2") == "OK"
    expect receive("scoreboard") == """
      CALL bears clinched by=bounds through=g1:home,g2:home,g3:away
      CALL hawks alive through=g1:away,g2:away,g3:home miss=g1:home,g2:away,g3:away
      """
  })
}

test "when the league is replaced, each call is answered afresh, or ends if its team has gone" {
  with_town(() => {
    _ = send("scoreboard", "ASK bears\nASK wolves")
    replace_league("official", town.replace("g1", "h1").replace("wolves", "foxes"))
    expect receive("scoreboard") == """
      CALL bears clinched by=bounds through=h1:away,g2:home,g3:away
      GONE wolves
      """

    replace_league("official", town.replace("bears", "cubs"))
    expect receive("scoreboard") == "GONE bears"
  })
}

test "a call stays open for as long as it takes, or until it's dropped" {
  with_town(() => {
    _ = send("scoreboard", ask_all)
    expect send("scoreboard", "DROP otters") == "OK"
    wait(2h)

    sign_in("evening")
    expect send("evening", "FINAL g1 3 2") == "OK"
    expect receive("scoreboard") == "CALL hawks eliminated by=bounds"
  })
}

test "asking twice opens one call, which is told once and closed by one DROP" {
  with_town(() => {
    told = send("scoreboard", "ASK hawks")
    expect told.starts_with("CALL hawks alive ") and send("scoreboard", "ASK hawks") == told
    expect send("official", "FINAL g1 3 2") == "OK"
    expect receive("scoreboard") == "CALL hawks eliminated by=bounds"

    expect send("scoreboard", "DROP hawks") == "OK"
    expect send("official", "UNDO g1 3 2") == "OK"
    expect receive("scoreboard") == ""
  })
}

test "a call that's opened as a score comes in doesn't miss it" {
  with_town(() => {
    (first, _) = simulate(only: [], () => {
      tasks.all(() => send("scoreboard", "ASK hawks"), () => send("official", "FINAL g1 3 2"))
    })

    expect (first + receive("scoreboard")).ends_with("CALL hawks eliminated by=bounds")
  })
}

test "a shutdown doesn't wait for a scoreboard" {
  with_town(() => {
    _ = send("scoreboard", ask_all)
    since = checkpoint()
    send_sigterm()
    expect since.exit_codes() == [0]
    expect checkpoint().at - since.at < 1000
  })
}

// ## Against the plain model

type Event = score | repeated_score | contradicted_score | undo | power_cut
type Events = List<Event> where it.size <= 6

fn open_every_call(season: Season) -> Scoreboard {
  asks = season.league.teams.map(team => "ASK {team.name}").join("\n")
  var board = Scoreboard()
  board.hear(season, "{send("scoreboard", asks)}\n{receive("scoreboard")}".trim())
  board
}

test "a scoreboard always shows the right verdicts, and only hears of those that a score spoils" (
  seed: Int,
  has_tiebreaks: Bool,
  events: Events,
) {
  set_time_limit(120s)
  with_server(() => {
    var season = fixtures.close_race(seed, has_tiebreaks), rng = random.new(seed)
    expect send("official", sheet.write(season, 0)) == "OK"
    var board = open_every_call(season), scores = List<(Size, Outcome)>()
    for event in events {
      if not season.finals.has(none) { break }
      (game, outcome) = fixtures.next_score(season, edit rng)
      request = "FINAL g{game} {goals(outcome)}"
      expect send("official", request) == "OK"
      _ = season.record(game, outcome)
      scores.push((game, outcome))

      match event {
        :score => {}
        :repeated_score => expect send("official", request) == "OK"
        :contradicted_score => {
          other = goals(if outcome is :home { :home_ot } else { :home })
          expect send("official", "FINAL g{game} {other}") == "ERR already_final"
        }
        :undo => {
          board.hear(season, receive("scoreboard"))
          slip = scores.remove(rng.below(scores.size))
          expect send("official", "UNDO g{slip.0} {goals(slip.1)}") == "OK"

          // The season is played again, as if that score had never been sent.
          season = fixtures.close_race(seed, has_tiebreaks)
          for kept in scores { _ = season.record(kept.0, kept.1) }
          board.hear_undo(season, receive("scoreboard"))
        }
        :power_cut => {
          power_loss()
          start([])
          close("official")
          close("scoreboard")
          sign_in("official")
          board = open_every_call(season)
        }
      }

      board.hear(season, receive("scoreboard"))
      shown = send("official", "SHOW")
      expect shown == sheet.write(season, version_of(shown))
    }
  })
}
