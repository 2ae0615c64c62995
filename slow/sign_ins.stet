// Has bolt sign in to the built server while 600 of acme's clients keep fetching its longest list.
import settings
import ../test/load

fn main() {
  port = settings.port("PORT") else panic("PORT isn't set")
  load.with_server(port, open_files: 20_000, () => {
    load.request(port, "acme", load.acmes(100_000))
    load.while_busy(
      600,
      _ => load.read_list(load.sign_in(port, "acme")),
      () => load.check_sign_ins(port, 25s),
    )
  })
}
