// Logs each announcement and withdrawal. One task reads them from the saved journal, so they're
// logged in order, and even if the client that caused one has gone or the server has crashed.
import logging
import tasks
import server/state_machine
import ./journal { Change }
import ./state

const retry_delay = 1s
const lines_between_yields = 1000

// Runs until it's canceled.
pub fn run() {
  var next = 0
  while not tasks.is_canceled() {
    state_machine.on_change().watch(watch => {
      log_new_changes(edit next)
      _ = watch.wait()
    }) catch _ {
      // The disk is full or failing, which the engine reports.
      _ = tasks.sleep(retry_delay)
    }
  }
}

// `next` keeps a change from being logged again while the journal can't be marked.
fn log_new_changes(edit next: Int) {
  batch = state.unlogged_changes()
  if batch.changes.is_empty() { return }

  for number in max(next, batch.first)..batch.end() {
    log_change(number, batch.changes[number - batch.first])
    if (number + 1) % lines_between_yields == 0 { _ = tasks.yield_now() }
  }

  next = batch.end()
  state.mark_logged(next)
}

fn log_change(number: Int, change: Change) {
  message: LogLine = match change.action {
    :announce => "announce"
    :withdraw => "withdraw"
  }

  requester = "{change.requester.customer}/{change.requester.system}"
  fields: [(LogLine, LogLine); 2] = [("address", "{change.address}"), ("requester", "{requester}")]
  logging.log(:info, message, fields: fields, numbers: [("change", number)])
}
