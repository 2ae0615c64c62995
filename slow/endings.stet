// Has other customers' requests end while acme keeps the built server busy.
import tasks
import ../test/rig/client { quota, request_lines }
import ../test/rig/load { Timed }
import ../test/rig/server { addresses_of }

fn end_during_scan() {
  load.while_busy(
    16,
    _ => load.keep_scanning(),
    () => {
      load.pause(6s)
      load.request_for("bolt", ["198.51.100.1"], 2s).check_withdrawn(10s)
    },
  )
}

fn bolts_three() -> List<Timed> {
  [6s, 11s, 16s].map(term => load.request_for("bolt", ["198.51.100.{term.seconds()}"], term))
}

fn end_during_renewals(connections: Int, requests: [Timed], allowed: Duration) {
  lines = request_lines(addresses_of("acme", 1000), " FOR 600")
  load.while_busy(
    connections,
    _ => load.keep_sending(lines),
    () => {
      tasks.each_index(requests.size, i => requests[i].check_withdrawn(allowed))
    },
  )
}

fn main() {
  load.with_server(() => end_during_scan())
  load.with_server(() => {
    cores_quota = load.request_for("core", addresses_of("core", quota), 5s)
    end_during_renewals(176, bolts_three() + [cores_quota], 10s)
  })

  load.with_server(open_files: 20_000, () => { end_during_renewals(3000, bolts_three(), 2s) })
}
