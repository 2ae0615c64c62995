// Runs the built server while a whole quota changes hands, once and then over and over, and while
// there's too little memory for that.
import tasks
import ./rig/announcer
import ./rig/client { quota, request_quota, send_as, send_last, sign_in, system_name }
import ./rig/load
import ./rig/server

// `send_as` signs in as this system, whose name is as long as a name may be.
const heir: Text = system_name(0)

fn take_over_and_kill() {
  process = server.start()
  if request_quota("acme", "a", " FOR 600").size != quota { panic("the quota wasn't granted") }
  before = send_as("acme", "LIST ENDS")
  reply = tasks.cancel_when(() => send_as("acme", "TAKEOVER a"), () => load.keep_serving_bolt())
  if reply != "OK {quota}\n" { panic("the quota wasn't taken over") }
  server.kill(process)

  announcer.play_during(() => {
    restarted = server.start()
    if announcer.first_batch().count("ANNOUNCE 10.") != quota { panic("a route is missing") }
    if send_as("acme", "LIST ENDS") != before.replace(" a=", " {heir}=") {
      panic("more changed than the name")
    }

    if send_as("acme", "REQUEST 10.0.0.7 FOR 600\nREQUEST 10.9.0.1") != "OK 1\nERR too-many\n" {
      panic("the quota isn't exactly full")
    }

    server.stop(restarted)
  })
}

// Two of acme's systems take its quota from each other, on many connections at once.
fn flood_with_takeovers() {
  process = server.start()

  // They all sign in first, so that their takeovers arrive together.
  sockets = List.filled_by(150, i => sign_in("acme", i % 2))
  all_replies = tasks.cancel_when(
    () => tasks.map_index(sockets.size, i => {
      send_last(sockets[i], "TAKEOVER {system_name(1 - i % 2)}\n".repeat(2))
    }),
    () => load.keep_serving_bolt(),
  )
  for replies in all_replies {
    if replies.count("OK 0\n") + replies.count("OK {quota}\n") != 2 {
      panic("a takeover wasn't whole")
    }
  }

  server.stop(process)
}

const customers: List<Text> = ["a", "b", "c", "d"]

// Each customer fills its quota under a short name, for as long as the memory lasts. The longest
// name for all of those would take more than is left.
fn take_over_in_full_memory() {
  server.reset()
  process = server.start(memory: "64M")
  held = List.filled_by(customers.size, i => request_quota(customers[i], "a", " FOR 600").size)
  if held[0] < quota or held[3] == quota { panic("the memory didn't fill as planned") }

  replies = tasks.map(customers, customer => send_as(customer, "TAKEOVER a"))
  for i, customer in customers {
    is_taken = replies[i] == "OK {held[i]}\n"
    if not is_taken and replies[i] != "ERR try-later\n" { panic("a takeover wasn't answered") }
    if send_as(customer, "LIST").count(if is_taken { " {heir}\n" } else { " a\n" }) != held[i] {
      panic("a list doesn't match the takeover's reply")
    }
  }

  server.stop(process)
}

fn main() {
  server.reset()
  take_over_and_kill()
  flood_with_takeovers()
  take_over_in_full_memory()
}
