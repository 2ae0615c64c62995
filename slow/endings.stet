// Has other customers' requests end while acme keeps the built server busy.
import net
import settings
import tasks
import ../test/load { Timed }

fn end_during_scan(port: net.Port) {
  load.with_server(
    port,
    () => load.while_busy(
      16,
      _ => load.keep_scanning(port),
      () => {
        load.pause(6s)
        load.request_for(port, "bolt", ["198.51.100.1"], 2s).check_withdrawn(10s)
      },
    ),
  )
}

fn bolts_three(port: net.Port) -> List<Timed> {
  [6s, 11s, 16s].map(term => load.request_for(port, "bolt", ["198.51.100.{term.seconds()}"], term))
}

fn end_during_renewals(port: net.Port, connections: Int, requests: [Timed], allowed: Duration) {
  lines = load.request_lines(load.acmes(1000), " FOR 600")
  load.while_busy(
    connections,
    _ => load.keep_sending(port, lines),
    () => {
      tasks.each_index(requests.size, i => requests[i].check_withdrawn(allowed))
    },
  )
}

fn main() {
  port = settings.port("PORT") else panic("PORT isn't set")
  end_during_scan(port)
  load.with_server(port, () => {
    quota = load.request_for(port, "core", load.cores_quota(), 5s)
    end_during_renewals(port, 176, bolts_three(port) + [quota], 10s)
  })

  load.with_server(port, open_files: 20_000, () => {
    end_during_renewals(port, 3000, bolts_three(port), 2s)
  })
}
