// busfeed --listen HOST:PORT --timetable FOLDER
//
// A broker that carries a bus's delay forward to the stops and transfers that subscribers watch.
import cli
import net
import tasks
import server/listener
import ./gtfs
import ./talk

data Options is cli.Cli {
  listen: net.Address,  // where buses and subscribers connect
  timetable: cli.File,  // the folder that has the GTFS files
}

// The exit code is 2 for a bad option, and 1 for any other failure.
fn main() {
  options = cli.read<Options>("busfeed")
  timetable = gtfs.load(options.timetable.path())
  Log.line("loaded {timetable.trips.size} trips")

  has_listened = listener.serve(
    options.listen.host,
    options.listen.port,
    talk.options,
    port => Console.line("listening on {options.listen.line_with_port(port)}"),
    connection => talk.handle_connection(edit connection),
    talk.send_goodbye,
  )
  if not has_listened { tasks.quit(1) }
}
