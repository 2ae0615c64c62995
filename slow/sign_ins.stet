// Has bolt sign in to the built server while acme's clients keep signing in for its longest list.
import ../test/load
import ../test/rig/server { addresses_of }

fn sign_in_during_lists(open_files: Int, clients: Int) {
  load.with_server(open_files, () => {
    load.request("acme", addresses_of("acme", 100_000))
    load.while_busy(
      clients,
      _ => load.read_list(load.sign_in("acme")),
      () => load.check_sign_ins(25s),
    )
  })
}

fn main() {
  sign_in_during_lists(open_files: 20_000, clients: 600)

  // The share is 176 here, so acme would be refused if those that have just hung up still counted.
  sign_in_during_lists(open_files: 1024, clients: 170)
}
