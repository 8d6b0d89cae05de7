// A teammate node that combines robots' estimates of where the balls are. README.md describes its
// protocol.
import cli
import net
import shared_state
import tasks
import server/listener
import ./node_clock { NodeClock }
import ./rounding { Decimals }
import ./talk { Shared }
import ./tracker { Node }
import ./tuning { Drift, Gate, Lifetime, Misses, Tuning, defaults }

// Every report goes through the function that has the node's rules, and on a draft.
claim never uses tracker.Tracker.absorb except [Node.answer]
claim never uses Node.answer except [talk.reply_to]

// Combines robots' estimates into a shared map.
data Options is cli.Cli {
  listen: net.Address,  // where robots connect
  drift: Drift = defaults.drift,  // how far a ball may roll in 1 s, in meters
  gate: Gate = defaults.gate,  // how many standard deviations is too far to match
  forget_after: Lifetime = defaults.forget_after,  // how long an unseen ball stays on the map
  misses: Misses = defaults.misses,  // how many views have to miss a ball to clear it
  decimals: Decimals? = none,  // how many decimal places to round a reply's positions to
}

// The exit code is 2 for a bad option, and 1 for any other failure.
fn main() {
  Options { listen: address, drift, gate, forget_after, misses, decimals } =
    cli.read<Options>("fusion")
  clock = NodeClock.start()
  node = Node(Tuning { drift, gate, forget_after, misses, decimals })
  with Shared = shared_state.new(node, Node.visit_tables) {
    has_listened = listener.serve(
      address.host,
      address.port,
      talk.options,
      port => Console.line("listening on {address.line_with_port(port)}"),
      connection => talk.handle_connection(edit connection, clock),
      talk.send_goodbye,
    )
    if not has_listened { tasks.quit(1) }
  }
}
