// Has millions of acme's requests come and go in 256 MB, on addresses that one of its systems
// keeps. The built server has to go on taking bolt's.
import ../test/rig/client { request, request_lines, send, send_as, sign_in, system_name }
import ../test/rig/load
import ../test/rig/server { addresses_of }

// Each round has new addresses, which system 0 keeps.
fn play_rounds<E>(rounds: Int, size: Size, crowd: fn([Text]) fails E) {
  load.with_server(
    memory: "256M",
    () => for round in 0..rounds {
      addresses = addresses_of("acme", size, skipped: round * size)
      request("acme", addresses)
      crowd(addresses)
      if send_as("bolt", "REQUEST 198.51.100.1\nRELEASE 198.51.100.1") != "OK 1\nOK 0\n" {
        panic("bolt was refused in round {round}")
      }
    },
  )
}

fn send_from_each(systems: Int, lines: Str) {
  for system in 1..=systems { _ = send(sign_in("acme", system), lines) }
}

fn main() {
  play_rounds(60, 90, addresses => {
    send_from_each(999, request_lines(addresses))
    send_from_each(999, addresses.map(address => "RELEASE {address}\n").join(""))
  })

  play_rounds(40, 700, addresses => {
    send_from_each(100, request_lines(addresses, " FOR 2"))
    load.pause(3500ms)
  })

  takeovers = List.filled_by(999, i => "TAKEOVER {system_name(i + 1)}\n").join("")
  play_rounds(60, 90, addresses => {
    send_from_each(999, request_lines(addresses))
    _ = send(sign_in("acme"), takeovers)
  })
}
