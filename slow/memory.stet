// Has millions of acme's requests come and go in 256 MB, on addresses that one of its systems
// keeps. The built server has to go on taking bolt's.
import net
import settings
import ../test/harness { ask }
import ../test/load

// Each round has new addresses, which system 0 keeps.
fn play_rounds<E>(port: net.Port, rounds: Int, size: Size, crowd: fn([Text]) fails E) {
  load.with_server(
    port,
    memory: "256M",
    () => for round in 0..rounds {
      addresses = load.acmes(size, first: round * size)
      load.request(port, "acme", addresses)
      crowd(addresses)
      if ask(port, "bolt", "REQUEST 198.51.100.1\nRELEASE 198.51.100.1") != "OK 1\nOK 0\n" {
        panic("bolt was refused in round {round}")
      }
    },
  )
}

fn send_from_each(port: net.Port, systems: Int, lines: Str) {
  for system in 1..=systems { _ = load.send(load.sign_in(port, "acme", system), lines) }
}

fn main() {
  port = settings.port("PORT") else panic("PORT isn't set")
  play_rounds(port, 60, 90, addresses => {
    send_from_each(port, 999, load.request_lines(addresses))
    send_from_each(port, 999, addresses.map(address => "RELEASE {address}\n").join(""))
  })

  play_rounds(port, 40, 700, addresses => {
    send_from_each(port, 100, load.request_lines(addresses, " FOR 2"))
    load.pause(3500ms)
  })

  takeovers = List.filled_by(999, i => "TAKEOVER {(i + 1).zero_pad(63)}\n").join("")
  play_rounds(port, 60, 90, addresses => {
    send_from_each(port, 999, load.request_lines(addresses))
    _ = load.send(load.sign_in(port, "acme"), takeovers)
  })
}
