// What a customer sees of timed requests.
import time
import server/scenarios { kill, move_clock, power_loss, send_sigterm, start, write_file }
import ./scenes { send, send_as, sign_in }

with scenarios

// acme has a larger block here than in other scenes, and two systems that have signed in.
fn with_server(scene: fn()) {
  scenes.with_server(() => {
    write_file("blocks.json", `{"acme": ["10.0.0.0/8"], "bolt": ["198.51.100.0/24"]}`)
    start([])
    sign_in("acme", "ids")
    sign_in("acme", "noc")
    scene()
  })
}

fn list_ends() -> Text { send_as("acme", "auditor", "LIST ENDS") }

// The first-asked time in the first line of a list.
fn first_asked(list: Str) -> Moment {
  time.parse(list.words().get(1) else panic("an empty list")) else panic("not a time")
}

test "LIST ENDS has each system's end, and LIST doesn't" {
  with_server(() => {
    expect list_ends() == "END"
    expect send("ids", "REQUEST 10.0.0.7 FOR 2") == "OK 1"
    expect send("noc", "REQUEST 10.0.0.7") == "OK 2"
    asked = first_asked(list_ends())
    expect send("ids", "LIST") == "10.0.0.7 {asked} ids,noc\nEND"
    expect send("ids", "LIST ENDS") == "10.0.0.7 {asked} ids={asked + 2s},noc=never\nEND"
    expect send_as("bolt", "ids", "LIST ENDS") == "END"
  })
}

test "a duration is from 1 to 2592000, and is checked between the address and the blocks" {
  with_server(() => {
    expect send("ids", "REQUEST 10.0.0.7 FOR 2592000") == "OK 1"
    asked = first_asked(list_ends())
    for word in [
      "0", "2592001", "060", "+5", "-5", "1.5", "5m", "99999999999999999999", "1_0", "٥",
    ] {
      expect send("ids", "REQUEST 10.0.0.7 FOR {word}") == "ERR bad-duration"
    }

    expect send("ids", "REQUEST 10.0.0 FOR 0") == "ERR bad-address"
    expect send("ids", "REQUEST 198.51.100.1 FOR 0") == "ERR bad-duration"
    expect send("ids", "REQUEST 198.51.100.1 FOR 5") == "ERR outside-blocks"
    expect list_ends() == "10.0.0.7 {asked} ids={asked + 720h}\nEND"

    burst = [1, 0, 1].map(seconds => "REQUEST 10.0.0.8 FOR {seconds}").join("\n")
    expect send("ids", burst) == "OK 1\nERR bad-duration\nOK 1"
  })
}

test "a renewal's end counts from the renewal, and survives any kind of stop" {
  with_server(() => {
    expect send("ids", "REQUEST 10.0.0.7 FOR 7200") == "OK 1"
    expect send("noc", "REQUEST 10.0.0.7 FOR 7200") == "OK 2"
    asked = first_asked(list_ends())

    // The new address shows when the server carried out the burst.
    move_clock(1h)
    expect send("ids", "REQUEST 10.0.0.7 FOR 600\nREQUEST 10.0.0.1") == "OK 2\nOK 1"
    expect send("noc", "REQUEST 10.0.0.7") == "OK 2"
    renewed = first_asked(list_ends())
    match each(0..3) {
      0 => send_sigterm()
      1 => kill()
      else => power_loss()
    }

    start([])
    expect list_ends().lines()[1] == "10.0.0.7 {asked} ids={renewed + 600s},noc=never"
  })
}
