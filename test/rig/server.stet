// Starts and stops the built server. Every script gives it the same customers.
import exec
import io
import net
import settings

// Each customer but bolt has a /12 of 10.0.0.0/8, in this order.
const wide_customers: List<Text> = ["acme", "core", "a", "b", "c", "d"]
const blocks = """
  \{
    "acme": ["10.0.0.0/12", "2001:db8:a::/48"],
    "core": ["10.16.0.0/12"],
    "a": ["10.32.0.0/12"],
    "b": ["10.48.0.0/12"],
    "c": ["10.64.0.0/12"],
    "d": ["10.80.0.0/12"],
    "bolt": ["198.51.100.0/24"]
  }
  """

// Consecutive addresses from a customer's /12.
pub fn addresses_of(customer: Str, count: Size, skipped: Int = 0) -> List<Text> {
  block = wide_customers.find_where(name => name == customer) else panic("{customer} has no /12")
  List.filled_by(count, i => {
    number = (block << 20) + skipped + i
    "10.{number >> 16}.{(number >> 8) & 255}.{number & 255}"
  })
}

pub fn token(customer: Str) -> Text { "{customer}-token-0123456789" }

pub fn customer_port() -> net.Port { settings.port("PORT") else panic("PORT isn't set") }

pub fn announcer_port() -> net.Port { customer_port() + 1 }

// Removes any saved state, and writes the settings files afresh.
pub fn reset() {
  io.remove_tree("data")
  set_blocks(blocks)
  io.save("tokens", (wide_customers + ["bolt"]).map(name => "{name} 0 {token(name)}\n").join(""))
}

pub fn set_blocks(json: Str) { io.save("blocks.json", json) }

// Returns once the server is listening.
pub fn start(
  log: exec.Stdio = :discard,
  memory: Literal = "2G",
  open_files: Int? = none,
) -> exec.Child {
  program = Env.get("PROGRAM") else panic("PROGRAM isn't set")
  var arguments: List<Text> = [
    "--listen=127.0.0.1:{customer_port()}",
    "--announcer=127.0.0.1:{announcer_port()}",
    "--blocks=blocks.json",
    "--tokens=tokens",
    "--data=data",
  ]
  if not io.exists("data") { arguments.push("--new") }

  var limits = List<exec.ResourceLimit>()
  if open_files is some(most) {
    limits.push(exec.ResourceLimit { resource: :files, soft: most, hard: most })
  }

  variables: List<exec.EnvVar> = [exec.EnvVar { name: "STET_MEMORY", value: "{memory}" }]
  options = exec.Start { output: :pipe, error: log, settings: variables, limits }
  command = exec.any_program(program, arguments)
  :started(process) = exec.start(command, options) else panic("the server didn't start")
  if Exec.stream(process, :output)?.next() is none { panic("the server didn't listen") }
  process
}

pub fn stop(process: exec.Child) {
  if exec.stop(process, :term, 10s) is not :exited(0) { panic("the server didn't stop cleanly") }
}

pub fn kill(process: exec.Child) {
  if exec.stop(process, :kill, 10s) is not :killed(_) { panic("the server wasn't killed") }
}
