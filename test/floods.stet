// Whatever acme keeps sending to the built server, other customers' requests end in time, the
// announcer hears of it, and other customers can sign in. acme itself is never put off.
import tasks
import ./rig/client { quota, read_list, request, request_lines, send, sign_in, system_name }
import ./rig/load
import ./rig/server { addresses_of }

const clients = 600
const open_files = 4096  // so that the clients are within acme's share

type Flood =
  | renewals
  | crowded_renewals
  | scan
  | refused
  | bad_addresses
  | lists
  | fresh_lists
  | takeovers

fn prepare(flood: Flood) {
  match flood {
    :lists | :fresh_lists | :takeovers => request("acme", addresses_of("acme", quota))
    :crowded_renewals => for system in reverse 0..1000 {
      _ = send(sign_in("acme", system), request_lines(addresses_of("acme", 1)))
    }
    :renewals | :scan | :refused | :bad_addresses => {}
  }
}

fn play_client(flood: Flood, number: Int) {
  match flood {
    :renewals | :crowded_renewals => load.keep_sending("REQUEST 10.0.0.0 FOR 600\n".repeat(1000))
    :scan => load.keep_scanning()
    :refused => load.keep_sending("REQUEST 203.0.113.1\nRELEASE 10.0.0.1\n".repeat(500))
    :bad_addresses => load.keep_sending("REQUEST x\n".repeat(1000))
    :lists => {
      socket = sign_in("acme")
      loop { _ = read_list(socket) }
    }
    :fresh_lists => _ = read_list(sign_in("acme"))
    :takeovers => load.keep_sending("TAKEOVER {system_name(1 - number % 2)}\n", number % 2)
  }
}

fn check(flood: Flood) {
  Log.line("trying a flood of {flood}")
  load.with_server(open_files, () => {
    prepare(flood)
    cores_quota = load.request_for("core", addresses_of("core", quota), 2s)
    load.while_busy(
      clients,
      i => play_client(flood, i),
      () => {
        _ = tasks.all(() => cores_quota.check_withdrawn(10s), () => load.check_sign_ins(2s))

        // The scan's own requests end by the thousand.
        allowed = if flood is :scan { 10s } else { 2s }
        load.request_for("bolt", ["198.51.100.1"], 1s).check_withdrawn(allowed)
      },
    )
  })
}

fn main() {
  for flood in Flood.all { check(flood) }
}
