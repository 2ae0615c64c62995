// Has bolt sign in to the built server while acme's clients keep signing in for its longest list.
import ../test/rig/client { quota, read_list, request, sign_in }
import ../test/rig/load
import ../test/rig/server { addresses_of }

fn sign_in_during_lists(open_files: Int, clients: Int) {
  load.with_server(open_files, () => {
    request("acme", addresses_of("acme", quota))
    load.while_busy(clients, _ => _ = read_list(sign_in("acme")), () => load.check_sign_ins(25s))
  })
}

fn main() {
  sign_in_during_lists(open_files: 20_000, clients: 600)

  // The share is 176 here, so acme would be refused if those that have just hung up still counted.
  sign_in_during_lists(open_files: 1024, clients: 170)
}
