// Restarts the announcer while acme keeps the built server busy with lines that change no route.
import ../test/rig/announcer
import ../test/rig/client { request, request_lines }
import ../test/rig/load
import ../test/rig/server { addresses_of }

fn restart_during(lines: Str) {
  load.with_server(() => {
    request("bolt", ["198.51.100.1"])
    request("acme", addresses_of("acme", 1000), " FOR 600")
    load.while_busy(
      64,
      _ => load.keep_sending(lines),
      () => {
        load.pause(10s)
        announcer.restart()
        announcer.check_announced(addresses_of("acme", 1000) + ["198.51.100.1"], 10s)
      },
    )
  })
}

fn main() {
  restart_during(request_lines(addresses_of("acme", 1000), " FOR 600"))
  restart_during("REQUEST 203.0.113.1\n".repeat(1000))
}
