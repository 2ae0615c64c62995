// The saved state, and the commands that change it. The engine runs one command at a time, and
// answers once it's on disk.
import bytes { Bytes }
import error
import server/state_machine
import ./addresses { Address }
import ./blackholes { Refusal, Table }
import ./customers { Assignments, Requester }

pub type State { table: Table = Table.new() }

pub State is Bytes

pub type Command =
  | assign(Assignments)
  | request(Requester, Address, now: Moment)
  | release(Requester, Address)

pub Command is Bytes

// `count` is how many requesters hold the address after the command.
pub type Answer = done | count(Size)

pub shared port Engine = state_machine.Machine<State, Command, (), Answer, Refusal, ()>

fn State.execute(edit self, command: Command) -> Answer fails Refusal {
  match command {
    :assign(assignments) => {
      @table.assign(assignments)
      :done
    }
    :request(requester, address, now) => {
      @table.request(requester, address, now)
      :count(@table.count(address))
    }
    :release(requester, address) => {
      @table.release(requester, address)
      :count(@table.count(address))
    }
  }
}

// Loads what was saved in `folder`, and runs the engine for as long as `serve` runs.
pub fn run(folder: Path, serve: concurrent fn() fails error.Error) {
  state_machine.run(
    Engine,
    folder,
    () => State {},
    execute: (state, command) => state.execute(command),
    look_up: (_, _) => (),
    serve: serve,
  )
}

// Puts the operator's assignments in force. They go through the log, so that a restart replays
// each request under the blocks that it was made under.
pub fn assign(assignments: Assignments) {
  _ = state_machine.execute(Engine, :assign(assignments)) catch Refusal(_) {
    panic("assignments are never refused")
  }
}
