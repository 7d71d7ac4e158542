// Who may report, and who may cancel a run.
import net
import server/scenarios { write_bytes }
import ../protocol { Refusal }
import ./broker {
  desk_token, fleet_and_desk, from_desk, sign_in, token, try_to_start, with_broker, with_desk,
}
import ./clients { fields, notices, ok, refusal, send, subscribe }
import ./requests { cancel, ping, report, restore, signing_in, watch_stop, watch_transfer }

with scenarios

test "only a bus that has signed in may report" {
  with_broker(() => {
    sign_in("bus")
    expect refusal("stranger", report("R1-0800", 1, "departed", "08:00:30")) == "not_signed_in"

    // This would be stale if the stranger's report had been taken.
    expect send("bus", report("R1-0800", 1, "departed", "08:00:00")) == [ok]
  })
}

test "a wrong token closes the connection" {
  with_broker(() => {
    reply = write_bytes("stranger", "{signing_in("guess")}\n{ping}\n", 1s)
    expect reply.bytes() == Refusal.bad_token.message().line()
    expect reply.is_closed()
  })
}

test "any of the operator's tokens signs a bus in, and nothing like one does" {
  other = "fedcba9876543210"
  with_broker(tokens: "fleet:{token},spare:{other}", () => {
    expect send("bus", signing_in(each(token, other))) == [ok]
    for guess in [
      "",
      "fleet",
      "fleet:{token}",
      token.first_bytes(15),
      "{token}0",
      token.upper_ascii(),
    ] {
      expect refusal("stranger {guess}", signing_in(guess)) == "bad_token"
    }
  })
}

test "wrong tokens from a local address don't lock its buses out" {
  with_broker(() => {
    for number in 0..40 {
      expect refusal("stranger {number}", signing_in("guess")) == "bad_token"
    }

    sign_in("bus")
  })
}

// A network on which every client is at one public address.
type PublicNet {}

PublicNet is Net {
  forward listen,
    listen_as,
    accept,
    connect,
    connect_public,
    read,
    write,
    write_pieces,
    write_counted,
    read_some,
    peek,
    write_some,
    wait_for_any,
    wait_for_close,
    bytes_written,
    unacked_bytes,
    cancel_on_close,
    shutdown,
    cancel_holder,
    close,
    reset_on_close,
    is_open,
    keep_open,
    attach_to_task

  fn peer_key(self, _c: net.Conn) -> net.PeerKey? {
    net.PeerKey { network: 1, subnet: 1, is_public: true }
  }
}

test "a public address that keeps guessing is told to try later, and its connection is closed" {
  with Net = PublicNet {} {
    with_broker(() => {
      for number in 0..100 {
        reply = write_bytes("stranger {number}", "{signing_in("guess")}\n{ping}\n", 1s)
        expect reply.is_closed()
        if reply.bytes() == Refusal.try_later.message().line() { return }
        expect reply.bytes() == Refusal.bad_token.message().line()
      }

      panic("it was never told to try later")
    })
  }
}

// All that a stranger is sent by a broker that has these tokens.
fn seen_by_stranger(tokens: Str) -> List<Text> {
  var seen = List<Text>()
  with_broker(tokens: tokens, () => {
    for request in [
      ping,
      report("R1-0800", 1, "departed", "08:00:00"),
      watch_stop("MERCADO"),
      watch_stop("NOWHERE"),
      watch_transfer(),
      signing_in("0123456789abcdeX"),
    ] {
      seen.append(send("stranger", request))
    }

    seen.append(send("another", `{"type":"sign_in"}`))
  })

  seen
}

test "nothing that a stranger is sent depends on the tokens" {
  seen = seen_by_stranger("fleet:{token}")
  expect seen.size == 9
  expect seen == seen_by_stranger("north:zyxwvutsrqponmlkjihg,south:ZYXWVUTSRQPONMLKJIHG")
}

// ## Dispatchers

test "only a dispatcher may cancel or restore a run" {
  with_broker(tokens: fleet_and_desk, dispatchers: "desk", () => {
    _ = send("display", watch_stop("MERCADO"))
    sign_in("bus")
    for client in ["stranger", "bus"] {
      for request in [cancel("R1-0800"), restore("R1-0800"), cancel("R9")] {
        expect refusal(client, request) == "not_dispatcher"
        expect notices("display") == []
      }

      expect send(client, ping) == [ok]
    }
  })
}

test "a connection is a dispatcher's only while its latest sign-in is" {
  with_broker(tokens: fleet_and_desk, dispatchers: "desk", () => {
    sign_in("desk")
    from_desk(signing_in(desk_token))
    from_desk(cancel("R1-0800"))
    sign_in("desk")
    expect refusal("desk", restore("R1-0800")) == "not_dispatcher"
  })
}

test "a wrong token closes a dispatcher's connection, and what it cancelled stays cancelled" {
  with_desk(() => {
    from_desk(cancel("R2-0805"))
    reply = write_bytes("desk", "{signing_in("guess")}\n", 1s)
    expect reply.bytes() == Refusal.bad_token.message().line() and reply.is_closed()
    expect fields(subscribe("display", watch_stop("MERCADO-SUR")), ["trip", "cancelled"])
      == ["R2-0805 true"]
  })
}

test "without DISPATCHERS, nobody may cancel a run" {
  with_broker(tokens: fleet_and_desk, () => {
    from_desk(signing_in(desk_token))
    expect refusal("desk", cancel("R1-0800")) == "not_dispatcher"
  })
}

test "an unknown dispatcher stops the broker from starting" {
  names: Text = each("dsek", "desk,dsek", "desk:{desk_token}")
  outcome = try_to_start(tokens: fleet_and_desk, dispatchers: names)
  expect outcome.exit_codes == [2]
  expect outcome.log.contains("DISPATCHERS") and not outcome.log.contains(desk_token)
}
