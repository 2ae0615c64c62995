// Lets a network's customers blackhole single addresses in their own blocks. README.md describes
// the protocol and the files.
import cli
import net
import settings
import system
import tasks
import server/config
import server/listener
import server/state_machine
import ./announcer
import ./customers
import ./expiry
import ./route_log
import ./runs { CurrentRun, Run }
import ./shares { Seating, Shares }
import ./state { Engine }
import ./talk

// After the last customer has been answered, background work has this long to catch up. Whatever it
// misses is done at the next start.
const catch_up_time = 500ms

type GraceSeconds = Int where 0 <= it <= 3600

data Options is cli.Cli {
  listen: net.Address,       // where customers connect
  announcer: settings.Peer,  // where the route announcer listens
  blocks: cli.File,          // the JSON file of each customer's blocks
  tokens: cli.File,          // the file of customers' tokens
  data: cli.File,            // the folder that the state is saved in
  new: Bool,                 // start with no saved state, which is only for the very first start
  grace: GraceSeconds = 60,  // customers' seconds to renew after a start or a full disk
}

type StartupState { is_listening: Bool = false }

fn StartupState.mark_listening(edit self) {
  @is_listening = true
  began_listening.wake_all()
}

fn StartupState.has_listened(self) -> Bool { @is_listening }

shared port Startup = StartupState { mark_listening, has_listened }

const began_listening: tasks.Notify = tasks.Notify.new()

fn serve_customers(address: net.Address, listening: listener.Options, tokens: config.Tokens) {
  has_listened = listener.serve(
    address.host,
    address.port,
    listening,
    port => {
      Console.line("listening on {address.line_with_port(port)}")
      runs.begin()
      Startup.mark_listening()
    },
    connection => talk.handle_connection(edit connection, tokens),
    talk.send_goodbye,
    background: () => _ = tasks.all(shares.watch_deliveries, expiry.keep_sweeping),
  )
  if not has_listened { fail config.exit_error(1, "couldn't listen for customers") }
}

// A stray copy that can't listen mustn't replace the real server's routes with its own.
fn update_announcer(peer: settings.Peer) {
  if began_listening.wait_until(forever, () => Startup.has_listened()) {
    announcer.keep_updated(peer)
  }
}

fn main() { serve_with(talk.options) }

// A test passes other options, for a server that's small enough to fill.
pub fn serve_with(listening: listener.Options) {
  system.private_file_modes()  // so that this machine's other users can't read what it saves
  options = cli.read<Options>("blackhole")
  assignments = customers.read_assignments(options.blocks.path())
  tokens = config.tokens_from_file(options.tokens.path())
  seating = Seating.new(listening.effective_max_connections())
  grace = Duration.from_seconds(options.grace)
  with Engine = state_machine.new(),
      Startup = StartupState {},
      Shares = take seating,
      CurrentRun = Run.new(grace) {
    state.with_engine(options.data.path(), options.new, () => {
      state.assign(assignments)
      tasks.cancel_when(
        () => {
          serve_customers(options.listen, listening, tokens)
          _ = tasks.sleep(catch_up_time)
        },
        () => _ = tasks.all(route_log.keep_logging, () => update_announcer(options.announcer)),
      )
    })
  }
}
