// busfeed --listen HOST:PORT --timetable FOLDER [--start-at TIME]
//
// A broker that carries a bus's delay forward to the stops and transfers that subscribers watch.
// BUS_TOKENS has the tokens that buses sign in with, as name:token,name:token. The optional
// DISPATCHERS says which of those names may cancel runs, as name,name.
import cli
import net
import tasks
import time
import server/config
import server/listener
import ./forecast
import ./gtfs
import ./hub { Shared }
import ./talk { Broker }

// A forecast only takes reports that a connection has published.
claim never uses forecast.Forecast.report except [hub.publish]
claim never uses hub.publish except [talk.handle_connection]

// Nor is a run cancelled or restored except at a connection's request.
claim never uses forecast.Forecast.set_cancelled except [hub.dispatch]
claim never uses hub.dispatch except [talk.handle_connection]

const tick_interval = 30s

data Options is cli.Cli {
  listen: net.Address,        // where buses and subscribers connect
  timetable: cli.File,        // the folder that has the GTFS files
  start_at: time.Timestamp?,  // for a rehearsal, the time that the broker's clock starts at
}

// The exit code is 2 for a bad option or setting, and 1 for any other failure.
fn main() {
  options = cli.read<Options>("busfeed")
  tokens = config.tokens_from_env("BUS_TOKENS")
  starts_at = options.start_at.map(start => start.moment())
  broker = Broker {
    tokens,
    dispatchers: read_dispatchers(tokens),
    timetable: gtfs.load(options.timetable.path(), (starts_at else Clock.now()).seconds()),
    clock_offset: starts_at.map(start => start - Clock.now()) else 0s,
  }

  Log.line("loaded {broker.timetable.trips.size} trips")

  with Shared = hub.new() {
    has_listened = listener.serve(
      options.listen.host,
      options.listen.port,
      talk.options,
      port => Console.line("listening on {options.listen.line_with_port(port)}"),
      connection => talk.handle_connection(edit connection, broker),
      talk.send_goodbye,
      background: () => {
        while tasks.sleep(tick_interval) is :woke { tick(broker) }
      },
    )
    if not has_listened { tasks.quit(1) }
  }
}

// A panic here would otherwise end the broker. A timetable that leaves no memory to spare causes
// one.
fn tick(broker: Broker) {
  tasks.isolated(() => hub.tick(broker.timetable, broker.now())) catch tasks.StopReport(report) {
    Log.line("a heartbeat was skipped: {report}")
  }
}

// The error doesn't quote an unknown name, since it may be a token that was put there by mistake.
fn read_dispatchers(tokens: config.Tokens) -> List<Text> {
  names = config.list("DISPATCHERS")
  if names.find_where(name => not tokens.has(name)) is some(index) {
    fail config.invalid("DISPATCHERS", "item {index + 1} isn't a name in BUS_TOKENS")
  }

  names
}
