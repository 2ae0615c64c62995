// Proves that a snapshot's rows bring back the state that they were made from. Nothing calls this
// code. Writing the rows to the disk and reading them back is only tested.
part of state

spec fn rows_of(state: State) -> List<SavedRow> {
  [SavedRow.assignments(state.table.assignments)]
    + state.table.held.entries().map(entry => SavedRow.blackhole(entry.key, entry.value))
    + [SavedRow.journal(state.journal.position())]
    + state.journal.changes.map(change => SavedRow.change(change))
}

fn saved_rows(state: State) -> List<SavedRow> {
  claim identical(result, rows_of(state))

  var rows = List<SavedRow>()
  state.each_row(row => {
    invariant rows.size <= rows_of(state).size and identical(rows, rows_of(state)[..rows.size])

    rows.push(row)
  })

  rows
}

// A restart has the same blocks, requests, times, quotas and journal, and rejects none of the rows.
pub fn snapshot_restores(state: State) -> ProofOnly<Bool> fails nothing {
  claim result
  claim blackholes.reject_saved_request never called

  rows = saved_rows(state)
  spec all = state.table.held.entries()
  var restored = State {}
  for at, row in rows {
    invariant at == 0 or identical(restored.table.assignments, state.table.assignments)
    invariant every address: Address {
      restored.table.held.get(address)
        == if 0 <= sorted.index_of(all, address) < at - 1 {
          state.table.held.get(address)
        } else {
          none
        }
    }

    invariant at < all.size + 2
      or (restored.journal.position() == state.journal.position()
        and restored.journal.changes == state.journal.changes[..at - all.size - 2])

    prove if 1 <= at <= all.size {
      identical(row, SavedRow.blackhole(all[at - 1].key, all[at - 1].value))
        and sorted.index_of(all, all[at - 1].key) == at - 1
        and state.table.held.get(all[at - 1].key) == all[at - 1].value
    }

    restored.restore(row)
  }

  prove every address: Address {
    restored.table.held.get(address) == state.table.held.get(address)
  }

  proof blackholes.same_entries(restored.table, state.table)
  proof_only(
    identical(restored.table.assignments, state.table.assignments)
      and identical(restored.table.held.entries(), all)
      and (every customer: Name {
        restored.table.request_count(customer) == state.table.request_count(customer)
      })
      and identical(restored.journal, state.journal)
  )
}
