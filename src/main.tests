// Starts the real main on a simulated network, disk and clock. The tests that do so are in scenes/,
// with a file for each subject.
import server/scenarios { close, power_loss, start }
import /test/leagues { town }
import ./scenes/client { send, send_as_new_official, sign_in, token }

const usual_search_time = "500ms"

fn settings_with(search_time: Str) -> List<Text> {
  ["--listen", "127.0.0.1:8090", "--search-time", search_time, "TOKENS=ann:{token}"]
}

// Starts the server, and signs in the connection named "official".
pub fn with_server(search_time: Str = usual_search_time, scenario: fn()) {
  scenarios.run(main, settings: settings_with(search_time), () => {
    sign_in("official")
    scenario()
  })
}

pub fn with_town(scenario: fn()) {
  with_server(() => {
    expect send("official", town) == "OK"
    scenario()
  })
}

// Starts a server that can hold only this many connections, and gives it the town's league.
pub fn with_small_server(capacity: Int, scenario: fn()) {
  scenarios.run(
    () => {
      run(listener.Options { ..talk.options, max_connections: capacity })
      0
    },
    settings: settings_with(usual_search_time),
    () => {
      send_as_new_official(town)
      scenario()
    },
  )
}

// Starts the server again, on this folder's data.
pub fn restart_on(folder: Str) {
  power_loss()
  start(["--listen", "127.0.0.1:8090", "--data", folder])
  close("official")
  sign_in("official")
}
