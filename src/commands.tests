import codec

const requester: Requester = Requester { customer: "acme", system: "ids" }

// That requester and 192.0.2.7, as they're saved.
const saved_hold = "82a40e82434461636d654369647383d0252084f0de1b070200c00000"

fn address() -> Address { addresses.parse("192.0.2.7") else panic("bad address") }

fn decode(hex: Str) -> SavedCommand? { bytes.try_decode<SavedCommand>(try codec.from_hex(hex)) }

test "commands are saved in the same bytes as by earlier builds" {
  (now, end) = (Moment.from_ms(1), End { time: Moment.from_ms(2), run: 3 })
  (command, hex) = each<(SavedCommand, Text)>(
    (
      :assign(customers.parse_assignments(Map.of_pairs([("c0", ["192.0.2.0/24"])]))),
      "c118a981ceb762426330a102c090f8bb83d0252084f0de1b000200c0000083d0252084f0de1bff0200c00000",
    ),
    (saved_request(requester, address(), none, :add(now)), "c31837{saved_hold}19e803"),
    (
      saved_request(requester, address(), end, :add(now)),
      "c4981b{saved_hold}19e803820764d8c60319d007",
    ),
    (saved_request(requester, address(), none, :put_off), "c3888f{saved_hold}e0"),
    (saved_request(requester, address(), end, :put_off), "c3888f{saved_hold}820764d8c60319d007"),
    (:release(requester, address()), "c248be{saved_hold}"),
    (
      :take_over(Takeover { heir: requester, system: "noc", run: 3 }),
      "c1c88983824393570764436e6f6382a40e82434461636d654369647303",
    ),
    (
      :expire(requester, address(), Cutoff { now, only_run: 3 }),
      "c36718{saved_hold}822aaf46b20319e803",
    ),
    (:forget_new_ends, "c0a391"),
    (:mark_logged(5), "c1668305"),
  )
  expect decode(hex) == command and codec.hex(bytes.encode(command)) == hex
}
