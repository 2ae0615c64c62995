// Holds each customer to its share of the connections. A signed-in connection has a *seat*.
import net
import tasks
import server/listener
import ./customers { Name }

const silence = 5s
const delivery_check_interval = 250ms
const hang_up_checks = 5
const hang_up_check_interval = 100us

// A reply that a client has stopped taking is owed for as long as the listener waits on a write.
const stuck_reply_timeout = listener.Options {}.write_timeout

// A connection is `waiting` while the server has nothing to do for it until more input comes. The
// system may still hold `undelivered` bytes of its replies, which is none until that's checked.
type Activity = busy | waiting(since: MonotonicTime, undelivered: Int?)

data Occupant { socket: net.ConnId, activity: Activity = :busy }

fn Occupant.is_silent(self, now: MonotonicTime) -> Bool {
  claim if result { @activity is :waiting(since, _) and now - since >= 5s }
  claim if @activity is :waiting(since, some(0)) and now - since >= 5s { result }

  :waiting(since, undelivered) = @activity else return false
  now - since >= if undelivered == 0 { silence } else { stuck_reply_timeout }
}

fn Occupant.check_delivery(edit self, now: MonotonicTime) {
  :waiting(since, before) = @activity else return
  if before == 0 { return }
  undelivered = Net.unacked_bytes(@socket)
  has_moved = before is not none and before != undelivered
  @activity = :waiting(if has_moved { now } else { since }, undelivered)
}

pub type Seating {
  share: Int,
  seats: Map<Name, Map<Int, Occupant>> = Map(),  // each customer's connections, by seat number
  next_number: Int = 0,
  lingering: Deque<MonotonicTime> = Deque(),  // when each lingering connection will be gone
}
  claim @share >= 1

  // No customer has more than its share.
  claim every _, own in @seats { own.size <= @share }
  claim @lingering.size <= @share

  // No seat's number is used twice.
  claim every _, own in @seats {
    every number, _ in own { number < @next_number }
  }

  claim every method { @share == old @share }

// `capacity` is how many connections the server can hold.
pub fn Seating.new(capacity: Int) -> Seating {
  claim if capacity < 4 { result.share == 1 } else { 0 <= capacity - 4 * result.share < 4 }

  Seating { share: max(capacity / 4, 1) }
}

spec fn Seating.count(self, customer: Name) -> Int {
  if @seats.get(customer) is some(own) { own.size } else { 0 }
}

spec fn Seating.has(self, customer: Name, number: Int) -> Bool {
  @seats.get(customer) is some(own) and own.has(number)
}

spec fn Seating.has_silent(self, customer: Name, now: MonotonicTime) -> Bool {
  @seats.get(customer) is some(own) and any _, occupant in own { occupant.is_silent(now) }
}

data Admission { number: Int, displaced: net.ConnId? }

fn Seating.admit(edit self, customer: Name, socket: net.ConnId, now: MonotonicTime) -> Admission? {
  // Only a customer's own connections can keep it out, and only if none of them is silent.
  claim (result is none)
    == ((old self).count(customer) == @share and not (old self).has_silent(customer, now))

  // The newcomer is counted.
  claim if result is some(admission) {
    @has(customer, admission.number) and not (old self).has(customer, admission.number)
  }

  // A connection is only closed at the share, and it's one of the customer's own silent ones.
  claim if result is some(admission) and admission.displaced is some(closed) {
    (old self).count(customer) == @share
      and (old @seats).get(customer) is some(own)
      and any _, occupant in own {
        identical(occupant.socket, closed) and occupant.is_silent(now)
      }
  }

  // No connection stops counting unless it's the one that's closed.
  claim every owner, own in old @seats {
    every number, occupant in own {
      @has(owner, number)
        or (result is some(admission) and identical(admission.displaced, some(occupant.socket)))
    }
  }

  edit own = @seats.get_or_insert(customer, Map())
  var displaced: net.ConnId? = none
  if own.size >= @share {
    displaced = (try own.swap_remove(try oldest_silent(own, now))).socket
  }

  number = @next_number
  @next_number += 1
  own[number] = Occupant { socket }
  Admission { number, displaced }
}

// The one that signed in first is the likeliest to be dead.
fn oldest_silent(own: Map<Int, Occupant>, now: MonotonicTime) -> Int? {
  own
    .filter_map((number, occupant) => if occupant.is_silent(now) { some(number) } else { none })
    .min()
}

// Returns false if the seat has been given to another connection.
fn Seating.set_activity(edit self, customer: Name, number: Int, activity: Activity) -> Bool {
  edit own = @seats.get(customer) else return false
  edit occupant = own.get(number) else return false
  occupant.activity = activity
  true
}

fn Seating.leave(edit self, customer: Name, number: Int) {
  if edit @seats.get(customer) is some(own) { own.swap_remove(number) }
}

fn Seating.check_deliveries(edit self, now: MonotonicTime) {
  for _, edit own in @seats {
    for _, edit occupant in own { occupant.check_delivery(now) }
  }
}

fn Seating.may_linger(edit self, now: MonotonicTime, longest: Duration) -> Bool {
  while @lingering.first() is some(end) and end < now { _ = @lingering.pop_front() }
  if @lingering.size >= @share { return false }
  @lingering.push_back(now + longest)
  true
}

pub shared port Shares = Seating { admit, set_activity, leave, check_deliveries, may_linger }

// However its connection ends, even in a panic, a seat is given back.
pub unique type Seat { customer: Name, number: Int } cleanup Shares.leave(customer, number)

// If the customer is at its share, this closes one of its silent connections, or else returns none.
pub fn take_seat(customer: Name, socket: net.ConnId) -> Seat? {
  admission = try admit_after_hang_ups(customer, socket)
  seat = Seat { customer, number: admission.number }
  if admission.displaced is some(silent) { Net.close(silent) }
  seat
}

// A client that hangs up and signs in again may be heard before its old connection is seen to have
// ended, so this lets the server catch up before it gives up.
fn admit_after_hang_ups(customer: Name, socket: net.ConnId) -> Admission? {
  for _ in 0..hang_up_checks {
    if Shares.admit(customer, socket, Clock.monotonic()) is some(admission) { return admission }
    if tasks.sleep(hang_up_check_interval) is not :woke { return none }
  }

  Shares.admit(customer, socket, Clock.monotonic())
}

// Runs `wait`, which waits for input once every reply is written. Only then can the seat be given
// to another connection, and this returns false if it was.
pub fn Seat.keep_through<E>(self, wait: fn() fails E) -> Bool fails E {
  _ = Shares.set_activity(@customer, @number, :waiting(Clock.monotonic(), none))
  wait()
  Shares.set_activity(@customer, @number, :busy)
}

// Runs until it's canceled. The system takes megabytes of a reply at once, and a slow client may
// still be receiving them long afterward.
pub fn watch_deliveries() {
  while tasks.sleep(delivery_check_interval) is :woke { Shares.check_deliveries(Clock.monotonic()) }
}

// After its last reply, the listener lets a connection *linger* while the client is still sending,
// for up to `longest`, so that a reset doesn't lose that reply. Such connections have no seat, and
// could fill the server. So they get one share between them, and this closes any more at once.
pub fn limit_lingering(socket: net.ConnId, longest: Duration) {
  if Shares.may_linger(Clock.monotonic(), longest) { return }
  Net.shutdown(socket)  // so that the client sees a clean end ahead of any reset
  Net.close(socket)
}
