// Proves that an announcer which applies each update has a route for exactly the addresses that
// are held. Nothing calls this code. Sending an update is only tested.
part of state

spec fn leads_to(before: Table, changes: [Change], after: Table) -> Bool {
  every address: Address {
    replay(changes, address, before.held.has(address)) == after.held.has(address)
  }
}

// Whether the update leaves an announcer that had the routes of `before` with those of `after`,
// and never announces a route that it has or withdraws one that it hasn't.
spec fn brings_up_to_date(before: Table, update: RouteUpdate, after: Table) -> Bool {
  match update {
    :full(addresses, _) => every address: Address {
      addresses.count(other => other == address) == if after.held.has(address) { 1 } else { 0 }
    }
    :changes(batch) => leads_to(before, batch.changes, after)
  }
}

spec fn end_of(state: State) -> Int { state.journal.first + state.journal.changes.size }

// Whether the journal of `later` leads from the routes of `earlier` to its own, if it still goes
// back that far.
spec fn follows(earlier: State, later: State) -> Bool {
  skipped = end_of(earlier) - later.journal.first
  end_of(earlier) <= end_of(later)
    and (skipped < 0 or leads_to(earlier.table, later.journal.changes[skipped..], later.table))
}

// An announcer that has just been connected to is brought up to date, whatever routes it had.
pub fn new_announcer_catches_up(state: State, stale: Table) -> ProofOnly<Bool> fails nothing {
  claim result

  :route_update(update) = state.look_up(:route_update(none)) else return proof_only(false)
  end = update.end()
  proof_only(brings_up_to_date(stale, update, state.table) and end == end_of(state))
}

// An announcer that was up to date is so again after its next update, whatever commands have run
// in between. That update also says where the one after it begins.
pub fn announcer_catches_up(edit state: State, commands: [Command]) -> ProofOnly<Bool>
    fails nothing {
  claim result

  spec earlier = state
  next = state.journal.end()
  for command in commands {
    invariant follows(earlier, state)

    spec before = state
    _ = state.execute(command) catch _ { continue }
    proof keeps_following(earlier, before, state, command)
  }

  :route_update(update) = state.look_up(:route_update(next)) else return proof_only(false)
  end = update.end()
  proof_only(brings_up_to_date(earlier.table, update, state.table) and end == end_of(state))
}

// Each command adds just the changes that lead from the routes before it to those after it.
proof fn keeps_following(earlier: State, before: State, after: State, command: Command) {
  require follows(earlier, before),
    is_carried_out(before.table, after.table, command),
    is_journaled(before, after, command)
  claim follows(earlier, after)

  if command is not :mark_logged(_) {
    added = after.journal.changes[before.journal.changes.size..]
    prove every address: Address {
      replay(added, address, before.table.held.has(address)) == after.table.held.has(address)
    } by {
      if command is :assign(_) {
        journal.replay_withdrawals(added, address, before.table.held.has(address))
      }
    }

    skipped = end_of(earlier) - before.journal.first
    if skipped >= 0 {
      prove every address: Address {
        replay(after.journal.changes[skipped..], address, earlier.table.held.has(address))
          == after.table.held.has(address)
      } by {
        journal.replay_joined(
          before.journal.changes[skipped..],
          added,
          address,
          earlier.table.held.has(address),
        )
      }
    }
  }
}
