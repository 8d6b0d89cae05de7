// A teammate node that combines robots' estimates of where the balls are. README.md describes its
// protocol.
import cli
import net
import shared_state
import tasks
import server/listener
import ./talk { Shared }
import ./tracker { Tracker }

// Combines robots' estimates into a shared map.
data Options is cli.Cli {
  listen: net.Address,  // where robots connect
}

// The exit code is 2 for a bad option, and 1 for any other failure.
fn main() {
  Options { listen: address } = cli.read<Options>("fusion")
  with Shared = shared_state.new(Tracker()) {
    has_listened = listener.serve(
      address.host,
      address.port,
      talk.options,
      port => Console.line("listening on {address.line_with_port(port)}"),
      connection => talk.handle_connection(edit connection),
      talk.send_goodbye,
    )
    if not has_listened { tasks.quit(1) }
  }
}
