// The saved state, and what each command does to it. The engine carries out one command at a time,
// and answers once it's saved in the data files. "The log" is always the operator's, which
// route_log.stet writes.
part proofs/privacy, proofs/routes, proofs/snapshots

import bytes { Bytes }
import error
import sorted
import server/state_machine
import ./addresses { Address }
import ./blackholes {
  Blackhole, Findings, Page, Refusal, Request, Table, Takeover, is_after_assign, is_after_expiry,
  is_after_release, is_after_renewal, is_after_request,
}
import ./commands { Command, IfNew, SavedCommand }
import ./customers { Assignments, Name, Requester }
import ./data_folder
import ./ends { Cutoff, End }
import ./journal { Batch, Change, Journal, replay }

// A long list is read a page at a time, so that it doesn't hold up other customers.
pub const requests_per_page = 500

// So is the search for requests that are due. Those that one step finds share a wait for the disk,
// but each takes about 1 KB meanwhile, which has to fit when memory is short.
const requests_per_search = 50_000
const expiries_at_once = 500

// An announcer that falls further behind than this may be sent every route again.
const changes_kept = 10_000

pub type State {
  table: Table = Table.new(),
  journal: Journal = Journal.new(),

  // No end that's been given or loaded since the last `forget_new_ends` is earlier than this. It
  // saves searching the table while nothing can be due.
  soonest_new_end: Moment? = none,
}

fn State.note_end(edit self, end: End?) {
  @soonest_new_end = ends.earlier(@soonest_new_end, end?.time)
}

// A snapshot is saved in rows, so that it needs no second copy of the whole table.
pub type SavedRow =
  | assignments(Assignments)
  | blackhole(Address, Blackhole)
  | journal(journal.Position)
  | change(Change)

pub SavedRow is Bytes { is_saved = true }

pub State is state_machine.InRows {
  fn each_row(self, save: fn(take SavedRow)) {
    save(:assignments(@table.assignments))
    for (address, blackhole) in @table.held.pairs() { save(:blackhole(address, blackhole)) }
    save(:journal(@journal.position()))
    for change in @journal.changes { save(:change(change)) }
  }

  fn restore(edit self, row: SavedRow) {
    match row {
      :assignments(assignments) => _ = @table.assign(assignments)
      :blackhole(address, blackhole) => {
        @table.restore(address, blackhole)
        for request in blackhole.requests { @note_end(request.end) }
      }
      :journal(position) => @journal = Journal.empty_at(position)
      :change(change) => @journal.add(change)
    }
  }
}

// `count` is how many requesters hold the address after the command, or how many requests a
// takeover found.
pub type Answer = done | count(Size)

// What brings the announcer up to date. `:full` has every route, after the changes before `end`.
pub type RouteUpdate = full(List<Address>, end: Int) | changes(Batch)

pub fn RouteUpdate.end(self) -> Int {
  match self {
    :full(_, end) => end
    :changes(batch) => batch.end()
  }
}

pub fn RouteUpdate.is_empty(self) -> Bool { self is :changes(batch) and batch.changes.is_empty() }

pub type Query =
  | assignments
  | page(customer: Name, after: Address?)
  | request_count(customer: Name)
  | holds_any(Requester, List<Address>)
  | find_due(Cutoff, after: Address?)
  | soonest_new_end
  | unlogged_changes
  | journal_end
  | route_update(next: Int?)

pub type QueryResult =
  | assignments(Assignments)
  | page(Page)
  | request_count(Int)
  | holds_any(Bool)
  | findings(Findings)
  | soonest_new_end(Moment?)
  | changes(Batch)
  | journal_end(Int)
  | route_update(RouteUpdate)

pub shared port Engine =
  state_machine.Machine<State, SavedCommand, Query, Answer, Refusal, QueryResult>

pub type Call = state_machine.Call<SavedCommand, Query>
pub type Reply = state_machine.Reply<Answer, Refusal, QueryResult>

// Whether the journal has changed just as the command and the change to the table call for.
spec fn is_journaled(before: State, after: State, command: Command) -> Bool {
  match command {
    :request(requester, address, _, _) | :release(requester, address) =>
      is_route_noted(before, after, address, requester, is_expiry: false)
    :expire(customer, address, cutoff) => {
      requester = before.table.first_due(customer, address, cutoff)
        else return has_gained(before.journal, after.journal, [])
      is_route_noted(before, after, address, requester, is_expiry: true)
    }
    :assign(_) => {
      if after.journal.changes.size < before.journal.changes.size { return false }
      withdrawals = after.journal.changes[before.journal.changes.size..]
      has_gained(before.journal, after.journal, withdrawals)
        and blackholes.withdraws_the_rest(before.table, after.table, withdrawals)
    }
    :take_over(_) | :forget_new_ends => has_gained(before.journal, after.journal, [])
    :mark_logged(end) => {
      after.journal.first_unlogged == max(before.journal.first_unlogged, end)
        and is_trimmed(before.journal, after.journal)
    }
  }
}

// Whether the journal has gained the address's announcement or withdrawal if it has entered or left
// the table, and nothing else.
spec fn is_route_noted(
  before: State,
  after: State,
  address: Address,
  requester: Requester,
  is_expiry: Bool,
) -> Bool {
  was_dropped = before.table.held.has(address)
  is_dropped = after.table.held.has(address)
  change = Change {
    action: if is_dropped { :announce } else { :withdraw },
    address,
    requester,
    is_expiry,
  }

  has_gained(before.journal, after.journal, if was_dropped == is_dropped { [] } else { [change] })
}

// Whether the journal has gained just these changes, and lost none.
spec fn has_gained(before: Journal, after: Journal, changes: [Change]) -> Bool {
  after.first == before.first
    and after.first_unlogged == before.first_unlogged
    and after.changes == before.changes + changes
}

// Whether the journal has at most lost some of its oldest changes, all of which are in the log.
spec fn is_trimmed(before: Journal, after: Journal) -> Bool {
  dropped = after.first - before.first
  0 <= dropped <= before.changes.size
    and after.changes == before.changes[dropped..]
    and (dropped == 0 or after.first <= after.first_unlogged)
}

// Why a command has to be refused, or none if it has to succeed.
spec fn refusal_of(table: Table, command: Command) -> Refusal? {
  match command {
    :request(requester, address, _, :add(_)) => table.request_refusal(requester, address)
    :request(requester, address, _, :put_off) => if table.position(requester, address) is none {
      :no_memory
    } else {
      none
    }
    :release(requester, address) => table.release_refusal(requester, address)
    :assign(_) | :take_over(_) | :expire(_, _, _) | :forget_new_ends | :mark_logged(_) => none
  }
}

// Whether the table has changed just as a command that succeeds should change it.
spec fn is_carried_out(before: Table, after: Table, command: Command) -> Bool {
  match command {
    :request(requester, address, end, :add(now)) =>
      is_after_request(before, after, Request { requester, end }, address, now)
    :request(requester, address, end, :put_off) =>
      is_after_renewal(before, after, Request { requester, end }, address)
    :release(requester, address) => is_after_release(before, after, requester, address)
    :expire(customer, address, cutoff) => is_after_expiry(before, after, customer, address, cutoff)
    :take_over(takeover) => blackholes.is_after_takeover(before, after, takeover)
    :assign(assignments) => is_after_assign(before, after, assignments)
    :forget_new_ends | :mark_logged(_) => identical(after, before)
  }
}

fn State.execute(edit self, command: Command) -> Answer fails Refusal {
  claim if refusal_of(old @table, command) is some(expected) {
    fails refusal and refusal == expected
  } else {
    succeeds and is_carried_out(old @table, @table, command)
  }

  // A customer is told how many requesters hold the address now, or how many requests it took over.
  claim if succeeds {
    match command {
      :request(_, address, _, _) | :release(_, address) => {
        result is :count(count) and count == @table.requests(address).size
      }
      :take_over(takeover) =>
        result is :count(count) and count == (old @table).held_by(takeover.giver())
      :assign(_) | :expire(_, _, _) | :forget_new_ends | :mark_logged(_) => result is :done
    }
  }

  // The engine doesn't roll back a refused command, so it has to have changed nothing.
  claim if fails { identical(self, old self) }
  claim is_journaled(old self, self, command)

  // An end that's given is noted, and stays so until a sweep takes over.
  claim if succeeds and command is :request(_, _, end, _) {
    ends.is_by(@soonest_new_end, end?.time)
  }

  claim command is :forget_new_ends or ends.is_by(@soonest_new_end, old @soonest_new_end)

  match command {
    :assign(assignments) => {
      for change in @table.assign(assignments) { @journal.add(change) }
      :done
    }
    :request(requester, address, end, if_new) =>
      @request(Request { requester, end }, address, if_new)
    :release(requester, address) => {
      if @table.release(requester, address) is some(change) { @journal.add(change) }
      :count(@table.count(address))
    }
    :take_over(takeover) => :count(@table.take_over(takeover))
    :expire(customer, address, cutoff) => {
      if @table.expire(customer, address, cutoff) is some(change) { @journal.add(change) }
      :done
    }
    :forget_new_ends => {
      @soonest_new_end = none
      :done
    }
    :mark_logged(end) => {
      @journal.mark_logged(end, changes_kept)
      :done
    }
  }
}

fn State.request(edit self, request: Request, address: Address, if_new: IfNew) -> Answer {
  match if_new {
    :add(now) => if @table.request(request, address, now) is some(change) { @journal.add(change) }
    :put_off => if not @table.renew(request, address) { fail Refusal.no_memory }
  }

  @note_end(request.end)
  :count(@table.count(address))
}

fn State.look_up(self, query: Query) -> QueryResult {
  // A customer is given the next part of its own list.
  claim if query is :page(customer, after) {
    result is :page(page)
      and blackholes.is_page_of(page, @table.listing(customer, after), requests_per_page)
  }

  // A sweep is given the next of the requests that are due.
  claim if query is :find_due(cutoff, after) {
    result is :findings(found) and blackholes.is_search_of(found, @table, cutoff, after)
  }

  // The log is given every change that it lacks, in order.
  claim if query is :unlogged_changes {
    result is :changes(batch)
      and batch.first == @journal.first_unlogged
      and batch.changes == @journal.changes[batch.first - @journal.first..]
  }

  match query {
    :assignments => :assignments(@table.assignments)
    :page(customer, after) => :page(@table.page(customer, after, requests_per_page))
    :request_count(customer) => :request_count(@table.request_count(customer))
    :holds_any(requester, wanted) =>
      :holds_any(wanted.any(address => @table.holds(requester, address)))
    :find_due(cutoff, after) =>
      :findings(@table.find_due(cutoff, after, requests_per_search, expiries_at_once))
    :soonest_new_end => :soonest_new_end(@soonest_new_end)
    :unlogged_changes => :changes(@journal.unlogged())
    :journal_end => :journal_end(@journal.end())
    :route_update(next) => :route_update(@route_update(next))
  }
}

// `next` is the first change that the announcer lacks, or none if it has just been connected to.
fn State.route_update(self, next: Int?) -> RouteUpdate {
  if next is some(first) and @journal.since(first) is some(batch) { return :changes(batch) }
  :full(@table.held.keys(), @journal.end())
}

// The engine can't tell a renewal from a new request, so it puts off nothing when memory is short.
// Whoever sends a request checks the memory first, and marks it `:put_off` if there's none.
// Whoever sends a takeover checks it too.
fn may_grow(_command: SavedCommand) -> Bool { false }

// What this refuses isn't saved, so a flood of requests that are put off takes no more memory.
fn State.precheck(self, command: Command) fails Refusal {
  claim if fails refusal { refusal_of(@table, command) == refusal }

  if command is :request(requester, address, _, :put_off) and not @table.holds(requester, address) {
    fail Refusal.no_memory
  }
}

// Loads what was saved in `folder`, and runs the engine for as long as `serve` runs. With
// `is_new`, it starts empty instead.
pub fn with_engine(folder: Path, is_new: Bool, serve: concurrent fn() fails error.Error) {
  data_folder.check(folder, is_new)
  state_machine.run(
    Engine,
    folder,
    () => State {},
    config: state_machine.Config<SavedCommand> { may_grow },
    execute: (state, saved) => state.execute(saved.command()),
    look_up: (state, query) => state.look_up(query),
    serve: serve,
    precheck: (state, saved) => state.precheck(saved.command()),
  )
}

// Puts the operator's assignments in force. They're saved as a command, so that a restart replays
// each request under the blocks that it was made under.
pub fn assign(assignments: Assignments) {
  :assignments(saved) = state_machine.look_up(Engine, :assignments) else panic("not assignments")

  // An ordinary restart writes nothing here, so it works on a full disk.
  if assignments != saved { execute_own(:assign(assignments)) }
}

pub fn mark_logged(end: Int) { execute_own(:mark_logged(end)) }

// Saves a command that changes nothing, and so fails unless saving works. Changes are numbered from
// 0, and the journal's mark never moves back, so this one marks no change as logged.
pub fn try_saving() { mark_logged(0) }

fn execute_own(take command: SavedCommand) {
  _ = state_machine.execute(Engine, command) catch Refusal(_) {
    panic("only a customer's command is refused")
  }
}

// It's one command, so a crash keeps all of it or none.
pub fn take_over(takeover: Takeover) -> Size {
  answer = state_machine.execute(Engine, :take_over(takeover)) catch Refusal(_) {
    panic("a takeover is never refused")
  }

  :count(count) = answer else panic("not a count")
  count
}

pub fn page(customer: Name, after: Address?) -> Page {
  :page(found) = state_machine.look_up(Engine, :page(customer, after)) else panic("not a page")
  found
}

pub fn request_count(customer: Name) -> Int {
  :request_count(count) =
    state_machine.look_up(Engine, :request_count(customer)) else panic("not a count")
  count
}

pub fn holds_any(requester: Requester, take wanted: List<Address>) -> Bool {
  :holds_any(is_held) =
    state_machine.look_up(Engine, :holds_any(requester, wanted)) else panic("not a Bool")
  is_held
}

pub fn soonest_new_end() -> Moment? {
  :soonest_new_end(time) = state_machine.look_up(Engine, :soonest_new_end) else panic("not a time")
  time
}

// Only a search of the whole table will find those ends after this.
pub fn forget_new_ends() { execute_own(:forget_new_ends) }

pub fn find_due(cutoff: Cutoff, after: Address?) -> Findings {
  :findings(found) =
    state_machine.look_up(Engine, :find_due(cutoff, after)) else panic("not findings")
  found
}

// Ends those of the requests that are still due, whoever has them now. If it fails, some may have
// ended.
pub fn expire(due: [(Requester, Address)], cutoff: Cutoff) {
  calls: List<Call> =
    due.map(((requester, address)) => :execute(:expire(requester, address, cutoff)))
  for reply in take state_machine.call_all(Engine, calls) {
    if reply is :failed(failure) { fail failure }
  }
}

pub fn unlogged_changes() -> Batch {
  :changes(batch) = state_machine.look_up(Engine, :unlogged_changes) else panic("not changes")
  batch
}

pub fn journal_end() -> Int {
  :journal_end(end) = state_machine.look_up(Engine, :journal_end) else panic("not an end")
  end
}

pub fn route_update(next: Int?) -> RouteUpdate {
  :route_update(update) =
    state_machine.look_up(Engine, :route_update(next)) else panic("not an update")
  update
}
