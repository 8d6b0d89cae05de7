// Handles one connection: it reads each report, applies it, and replies with the map.
import net
import shared_state { SharedState }
import tasks
import server/listener
import ./estimate { Estimate }
import ./node_clock { NodeClock }
import ./protocol
import ./tracker { Node }
import ./view { View }

const max_line_size = 2 << 20

pub const options: listener.Options = listener.Options {
  files_per_connection: 0,
  shutdown_timeout: 4s,
  limits: tasks.Limits { cpu: :per_slice(10s), memory: 32 * max_line_size },
}

pub shared port Shared = SharedState<Node>

pub fn handle_connection(edit connection: listener.Connection, clock: NodeClock) {
  loop {
    connection.mark_idle()
    line = connection.read_line(max_line_size)

    // A bad line closes the connection, since the client may be speaking some other protocol.
    report = protocol.parse_report(line) catch e {
      return connection.send(protocol.error_reply("bad_request", e.message))
    }

    connection.send(reply_to(report.estimates, clock, report.view))
  }
}

// The change runs on a draft, so a refused report leaves nothing behind.
fn reply_to(report: [Estimate], clock: NodeClock, view: View? = none) -> Text {
  shared_state.change(Shared, (node, _) => {
    // A draft is never committed after a refusal.
    claim if succeeds { Node.answer never failed }

    protocol.map_reply(node.answer(report, clock.now(), view))
  }) catch refusal {
    protocol.refusal_reply(refusal)
  }
}

pub fn send_goodbye(socket: net.Conn, reason: listener.EndReason) {
  if goodbye(reason) is some(reply) { _ = Net.write(socket, reply) }
}

fn goodbye(reason: listener.EndReason) -> Text? {
  match reason {
    :full => protocol.error_reply("busy", "the node has no room for this connection")
    :too_long => protocol.error_reply("bad_request", "the line is over {max_line_size} bytes")
    :draining | :idle | :stopped(_) | :closed | :aborted => none
  }
}
