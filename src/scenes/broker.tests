// Runs the real main on a simulated network and clock, for the scenes in this folder.
import server/scenarios { checkpoint, start }
import ../gtfs { Feed }
import ../main
import ../samples
import ./clients { ok, send }
import ./requests { in_full, signing_in }

pub const token = "0123456789abcdef"
const fleet_only = "fleet:{token}"

// The tokens of a broker whose dispatcher has a token of its own.
pub const desk_token = "fedcba9876543210"
pub const fleet_and_desk = "fleet:{token},desk:{desk_token}"

// With no `starts_at`, the broker goes by the machine's clock. With no `autostart`, the scene has
// to start it.
pub fn with_broker(
  feed: Feed = samples.feed(),
  starts_at: Str? = "08:00:00",
  tokens: Str = fleet_only,
  dispatchers: Str? = none,
  autostart: Bool = true,
  scene: fn(),
) {
  var settings: List<Text> = ["--listen", "127.0.0.1:8090", "--timetable", "gtfs"]
  if starts_at is some(time) { settings.append(["--start-at", in_full(time)]) }
  settings.push("BUS_TOKENS={tokens}")
  if dispatchers is some(names) { settings.push("DISPATCHERS={names}") }

  files = feed.map((name, text) => ("gtfs/{name}", copy text.bytes))
  scenarios.run(
    main.main,
    autostart,
    settings: settings.map(setting => setting[..]),
    files: files.map(((path, bytes)) => (path[..], bytes[..])),
    scene,
  )
}

pub fn sign_in(client: Str) { expect send(client, signing_in(token)) == [ok] }

// Starts a broker on which the client "desk" has signed in as a dispatcher.
pub fn with_desk(feed: Feed = samples.feed(), starts_at: Str = "08:00:00", scene: fn()) {
  with_broker(feed, starts_at, dispatchers: "fleet", () => {
    sign_in("desk")
    scene()
  })
}

pub fn from_desk(request: Str) { expect send("desk", request) == [ok] }

// What came of starting a broker. It has no exit code if it's running.
pub data Start { exit_codes: List<Int>, log: Text }

pub fn try_to_start(
  feed: Feed = samples.feed(),
  starts_at: Str = "08:00:00",
  tokens: Str = fleet_only,
  dispatchers: Str? = none,
) -> Start {
  var outcome: Start? = none
  with_broker(feed, starts_at, tokens, dispatchers, autostart: false, () => {
    since = checkpoint()
    start([])
    outcome = Start { exit_codes: since.exit_codes(), log: since.log_lines().join("\n") }
  })

  outcome else panic("the scene has run")
}
