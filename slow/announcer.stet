// Restarts the announcer while acme keeps the built server busy with lines that change no route.
import net
import settings
import ../test/load

fn restart_during(port: net.Port, lines: Str) {
  load.with_server(port, () => {
    load.request(port, "bolt", ["198.51.100.1"])
    load.request(port, "acme", load.acmes(1000), " FOR 600")
    load.while_busy(
      64,
      _ => load.keep_sending(port, lines),
      () => {
        load.pause(10s)
        load.restart_announcer()
        load.check_announced(load.acmes(1000) + ["198.51.100.1"], 10s)
      },
    )
  })
}

fn main() {
  port = settings.port("PORT") else panic("PORT isn't set")
  restart_during(port, load.request_lines(load.acmes(1000), " FOR 600"))
  restart_during(port, "REQUEST 203.0.113.1\n".repeat(1000))
}
