// Has bolt sign in to the built server while acme's clients keep signing in for its longest list.
import net
import settings
import ../test/load

fn sign_in_during_lists(port: net.Port, open_files: Int, clients: Int) {
  load.with_server(port, open_files, () => {
    load.request(port, "acme", load.acmes(100_000))
    load.while_busy(
      clients,
      _ => load.read_list(load.sign_in(port, "acme")),
      () => load.check_sign_ins(port, 25s),
    )
  })
}

fn main() {
  port = settings.port("PORT") else panic("PORT isn't set")
  sign_in_during_lists(port, open_files: 20_000, clients: 600)

  // The share is 176 here, so acme would be refused if those that have just hung up still counted.
  sign_in_during_lists(port, open_files: 1024, clients: 170)
}
