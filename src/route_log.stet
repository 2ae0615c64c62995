// Logs each announcement and withdrawal. One task reads them from the saved journal, so they're
// logged in order, and even if the client that caused one has gone or the server has crashed.
import logging
import runtime
import tasks
import server/state_machine
import ./journal { Change }
import ./state

const retry_delay = 1s
const poll_interval = 2ms
const shutdown_timeout = 1s

// The runtime drops lines once 1 MB of them is waiting for the log's reader. These are far less.
const lines_at_once = 1000

// Runs until it's canceled.
pub fn keep_logging() {
  var next = 0
  while not tasks.is_canceled() {
    state_machine.on_change().watch(watch => {
      log_new_changes(edit next)
      _ = watch.wait()
    }) catch _ {
      // Unless this is a shutdown, the disk is full or failing, which the engine reports.
      _ = tasks.sleep(retry_delay)
    }
  }

  // If this fails, the next start repeats some lines.
  tasks.uncanceled(shutdown_timeout, () => {
    if wait_for_reader(next) { state.mark_logged(next) }
  }) catch _ {}
}

// `next` keeps a change from being logged again while the journal can't be marked.
fn log_new_changes(edit next: Int) {
  batch = state.unlogged_changes()
  if batch.changes.is_empty() { return }

  next = max(next, batch.first)
  var keeps_pace = wait_for_reader(batch.end())
  while next < batch.end() {
    if tasks.is_canceled() { return }
    end = min(next + lines_at_once, batch.end())
    for number in next..end { log_change(number, batch.changes[number - batch.first]) }
    next = end
    _ = tasks.yield_now()
    if keeps_pace { keeps_pace = wait_for_reader(batch.end()) }
  }

  state.mark_logged(next)
}

// Waits until standard error has taken every line so far. Returns false instead once too many
// changes have come after `batch_end`.
fn wait_for_reader(batch_end: Int) -> Bool {
  while is_reader_behind() {
    if tasks.sleep(poll_interval) is not :woke { fail NoAnswer {} }
    if is_reader_behind() and state.journal_end() - batch_end > max_changes_waiting() {
      return false
    }
  }

  true
}

fn is_reader_behind() -> Bool { runtime.read(:log_behind_ms) is some(ms) and ms > 0 }

// Customers never wait for the log, so the journal grows while its reader is behind. Each change
// that may wait costs up to about 800 bytes, with its copies, so they get a tenth of the memory.
fn max_changes_waiting() -> Int {
  most = 200_000
  if runtime.read(:memory_limit) is some(limit) { min(limit / 8000, most) } else { most }
}

fn log_change(number: Int, change: Change) {
  message: LogLine = match change.action {
    :announce => "announce"
    :withdraw => "withdraw"
  }

  requester = "{change.requester.customer}/{change.requester.system}"
  fields: [(LogLine, LogLine); 2] = [("address", "{change.address}"), ("requester", "{requester}")]
  numbers: [(LogLine, Int); 1] = [("change", number)]
  if not change.is_expiry { return logging.log(:info, message, fields, numbers) }

  // The reason has to come last, and a line's own fields go before its numbers.
  reason = "expired"
  with Log = logging.ExtraFields { fields: [("reason", "{reason}")] } {
    logging.log(:info, message, fields, numbers)
  }
}
