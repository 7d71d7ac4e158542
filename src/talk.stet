// Handles one connection: it reads each request, and sends the reply.
import net
import tasks
import server/listener
import ./protocol { Message, Problem, Refusal, Request }

pub const options: listener.Options = listener.Options {
  request_read_timeout: 30s,
  shutdown_timeout: 4s,
  files_per_connection: 0,
}

pub fn handle_connection(edit connection: listener.Connection) {
  loop {
    connection.mark_idle()  // A shutdown doesn't wait for a connection that is between requests.
    line = connection.read_line(protocol.max_line_size)

    // A bad line closes the connection, since the client may be speaking some other protocol.
    request = protocol.parse(line) catch e {
      return connection.send(Message.error(Problem { code: :bad_request, detail: "{e}" }).line())
    }

    connection.send(respond(request).line())
  }
}

fn respond(request: Request) -> Message {
  match request {
    :ping(_) => :ok
  }
}

pub fn send_goodbye(socket: net.Conn, reason: listener.EndReason) {
  refusal: Refusal = match reason {
    :full => :full
    :too_long => :too_long
    :draining | :idle | :stopped(_) | :closed | :aborted => return
  }

  _ = Net.write(socket, refusal.message().line())
}
