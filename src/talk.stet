// Handles one connection: it answers each request, and sends notices between the replies.
import net
import tasks
import server/auth_throttle
import server/config
import server/listener
import ./fleet { Dispatch, Report }
import ./hub
import ./protocol { BusReport, Message, Problem, Refusal, Request, Run, SignIn }
import ./room
import ./stop_watch { StopWatch }
import ./subscription { Subscription }
import ./timetable { Timetable }
import ./transfer_watch { TransferWatch }

pub const options: listener.Options = listener.Options {
  request_read_timeout: 30s,
  shutdown_timeout: 4s,
  files_per_connection: 0,
  memory_per_connection: 64 << 10,
}

// What every connection needs, and none changes.
pub data Broker {
  timetable: Timetable,
  tokens: config.Tokens,
  dispatchers: List<Text>,  // The names of the tokens that may cancel and restore runs.
  clock_offset: Duration,
}

// In seconds since 1970.
pub fn Broker.now(self) -> Int { (Clock.now() + @clock_offset).seconds() }

unique type Session {
  subscription: Subscription,
  is_signed_in: Bool = false,  // As a bus or a dispatcher, either of which may report.
  is_dispatcher: Bool = false,
}

pub fn handle_connection(edit connection: listener.Connection, broker: Broker) {
  // **Only the operator's buses can report.** A report is published only after this connection has
  // shown one of the broker's tokens.
  claim before hub.publish(_, _, _) {
    any auth_throttle.verify_token_text(_, _, tokens) returned outcome {
      identical(tokens, broker.tokens) and outcome is :valid(_)
    }
  }

  // **Only a dispatcher can cancel a run or bring it back,** going by the latest sign-in.
  claim before hub.dispatch(_, _, _) {
    last auth_throttle.verify_token_text(_, _, tokens) returned outcome
      and identical(tokens, broker.tokens)
      and outcome is :valid(name)
      and broker.dispatchers.has(name)
  }

  // **A connection gets one wrong guess.** It isn't read again after a token that wasn't accepted.
  claim before listener.Connection.read_line_or(_, _, _, _) {
    every auth_throttle.verify_token_text(_, _, _) returned outcome { outcome is :valid(_) }
  }

  // **The notices that are due are handed to the connection before it waits again.**
  claim before listener.Connection.read_line_or(_, _, _, _) {
    last Subscription.catch_up returned notices
      and (notices.is_empty()
        or (last listener.Connection.send(_, sent) returned _ and sent == notices.bytes))
  }

  // `broker.tokens` has only hashes, and a connection can't read the variable that they came from.
  claim never uses Env

  if not room.fits_connection() {
    return connection.send(room.refuse(:connection).message().line())
  }

  var session = Session { subscription: Subscription() }
  loop {
    notices = session.subscription.catch_up(broker.timetable, broker.now())
    if not notices.is_empty() { connection.send(notices) }

    connection.mark_idle()  // A shutdown doesn't wait for a connection that is between requests.
    line = connection.read_line_or(
      protocol.max_line_size,
      session.subscription.subscriber.news_key(),
      () => session.subscription.subscriber.has_news(),
    ) else continue

    // A bad line closes the connection, since the client may be speaking some other protocol.
    request = protocol.parse(line) catch e {
      return connection.send(Message.error(Problem { code: :bad_request, detail: "{e}" }).line())
    }

    reply = session.respond(request, broker, connection.socket) catch refusal {
      if refusal is :bad_token | :try_later { return connection.send(refusal.message().line()) }
      refusal.message()
    }

    // A bus or a dispatcher may rest, and a subscriber may only listen. TCP drops one that has
    // gone.
    if session.is_signed_in or reply is :watching(_) { connection.idle_timeout = forever }
    connection.send(reply.line())
  }
}

fn Session.respond(edit self, request: Request, broker: Broker, socket: net.Conn) -> Message
    fails Refusal {
  match request {
    :ping => {}
    :sign_in(SignIn { token }) => match auth_throttle.verify_token_text(
      socket, token, broker.tokens,
    ) {
      :valid(name) => {
        @is_signed_in = true
        @is_dispatcher = broker.dispatchers.has(name)
      }
      :invalid => fail Refusal.bad_token
      :try_later => fail Refusal.try_later
    }
    :report(BusReport { trip, sequence, phase, time }) => {
      if not @is_signed_in { fail Refusal.not_signed_in }
      report = Report { trip, sequence, phase, time: time.seconds() }
      hub.publish(broker.timetable, report, broker.now())
    }
    :cancel(Run { trip, date }) | :restore(Run { trip, date }) => {
      if not @is_dispatcher { fail Refusal.not_dispatcher }
      dispatch = Dispatch { trip, date, is_cancelled: request is :cancel(_) }
      hub.dispatch(broker.timetable, dispatch, broker.now()) catch :not_running {
        return :error(protocol.no_such_run)
      }
    }
    :watch_stop(wanted) => {
      watch = StopWatch(broker.timetable, wanted)
      return @subscription.add(:stop(watch), broker.timetable, broker.now())
    }
    :watch_transfer(wanted) => {
      watch = TransferWatch(broker.timetable, wanted)
      return @subscription.add(:transfer(watch), broker.timetable, broker.now())
    }
  }

  :ok
}

pub fn send_goodbye(socket: net.Conn, reason: listener.EndReason) {
  refusal: Refusal = match reason {
    :full => :full
    :too_long => :too_long
    :draining | :idle | :stopped(_) | :closed | :aborted => return
  }

  _ = Net.write(socket, refusal.message().line())
}
