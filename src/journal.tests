type Step = add | mark_logged(behind: u8)
type Steps = List<Step> where it.size <= 64

fn change_numbered(number: Int) -> Change {
  Change {
    action: :announce,
    address: addresses.parse("2001:db8::{number.hex(4)}") else panic("bad address"),
    requester: Requester { customer: "acme", system: "ids" },
  }
}

test "a journal keeps what's unlogged or recent, under the same numbers" (steps: Steps) {
  keep = 2
  var journal = Journal.new(), all = List<Change>(), logged = 0
  for step in steps {
    match step {
      :add => {
        all.push(change_numbered(all.size))
        journal.add(all[all.size - 1])
      }
      :mark_logged(behind) => {
        end = max(all.size - behind % 4, 0)
        journal.mark_logged(end, keep)
        logged = max(logged, end)
      }
    }

    expect journal.unlogged() == Batch { first: logged, changes: copy all[logged..] }
    for first in 0..=all.size {
      if journal.since(first) is some(batch) {
        expect batch == Batch { first, changes: copy all[first..] }
        expect first > logged - 2 * keep
      } else {
        expect first < logged - keep
      }
    }
  }
}
