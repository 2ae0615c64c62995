// A server that starts empty withdraws every route, so only the operator may decide that it does.
import error
import system
import server/config
import server/wal

// The engine makes new data files wherever it finds none, and their names begin with this.
const file_stem = "state_machine"

// Fails unless `is_new` is right about the folder. It changes nothing.
pub fn check(folder: Path, is_new: Bool) {
  claim if succeeds {
    last has_saved_state(folder) returned found and found != is_new
  }

  is_saved = has_saved_state(folder)
  if is_saved and is_new {
    fail config.exit_error(2, "{folder} already has saved state, so start without --new")
  }

  if not is_saved and not is_new {
    fail config.exit_error(
      2,
      "{folder} has no saved state. Check --data and the disk, or give --new for the very first start",
    )
  }
}

// This looks for a record, since the engine would also start empty on files that have none. Even a
// state with no requests has some.
fn has_saved_state(folder: Path) -> Bool {
  var has_record = false
  wal.read(folder, file_stem, _ => {
    has_record = true
    true
  }) catch e {
    if system.fs_error_of(e) is some(:missing | :not_folder) { return false }

    // There are data files, and the engine has its own answer to each of these.
    if e.cause is :damaged | :busy { return true }
    fail error.with_subject(e, "{folder}")
  }

  has_record
}
