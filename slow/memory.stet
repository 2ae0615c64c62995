// Has millions of acme's requests come and go in 256 MB, on addresses that one of its systems
// keeps. The built server has to go on taking bolt's.
import ../test/harness { ask }
import ../test/load
import ../test/rig/server { addresses_of }

// Each round has new addresses, which system 0 keeps.
fn play_rounds<E>(rounds: Int, size: Size, crowd: fn([Text]) fails E) {
  load.with_server(
    memory: "256M",
    () => for round in 0..rounds {
      addresses = addresses_of("acme", size, skipped: round * size)
      load.request("acme", addresses)
      crowd(addresses)
      if ask("bolt", "REQUEST 198.51.100.1\nRELEASE 198.51.100.1") != "OK 1\nOK 0\n" {
        panic("bolt was refused in round {round}")
      }
    },
  )
}

fn send_from_each(systems: Int, lines: Str) {
  for system in 1..=systems { _ = load.send(load.sign_in("acme", system), lines) }
}

fn main() {
  play_rounds(60, 90, addresses => {
    send_from_each(999, load.request_lines(addresses))
    send_from_each(999, addresses.map(address => "RELEASE {address}\n").join(""))
  })

  play_rounds(40, 700, addresses => {
    send_from_each(100, load.request_lines(addresses, " FOR 2"))
    load.pause(3500ms)
  })

  takeovers = List.filled_by(999, i => "TAKEOVER {(i + 1).zero_pad(63)}\n").join("")
  play_rounds(60, 90, addresses => {
    send_from_each(999, load.request_lines(addresses))
    _ = load.send(load.sign_in("acme"), takeovers)
  })
}
