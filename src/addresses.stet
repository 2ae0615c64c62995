// IP addresses, and the blocks of them that customers are assigned.
import addr
import bytes { Bytes }

// An address has one value however it was spelled, so ::ffff:192.0.2.1 is 192.0.2.1. Addresses are
// ordered numerically, with IPv4 before IPv6.
pub type Address { is_v6: Bool, high: u64, low: u64 } where is_v6 or (high == 0 and low < 1 << 32)

Address is Ordered
pub Address is Bytes

pub Address is Shown {
  fn text(self) -> Text {
    ip: addr.Addr = if @is_v6 { :v6(@high, @low) } else { :v4(u32(@low)) }
    "{ip}"
  }
}

fn from_ip(ip: addr.Addr) -> Address {
  match ip {
    :v4(number) => Address { is_v6: false, high: 0, low: number }
    :v6(high, low) => Address { is_v6: true, high, low }
  }
}

pub fn parse(text: Str) -> Address? { from_ip((try addr.parse(text)).unmapped()) }

// The addresses from `first` to `last`, inclusive.
pub type Block { pub readonly first: Address, pub readonly last: Address }
  claim @first <= @last

pub Block is Bytes, Equal

// Parses a network such as 192.0.2.0/24. One that's written in IPv4-mapped form is an IPv4 block.
pub fn parse_block(text: Str) -> Block? {
  network = try addr.parse_net(text)
  if network.first.unmapped() is :v4(_) {
    Block { first: from_ip(network.first.unmapped()), last: from_ip(network.last().unmapped()) }
  } else {
    Block { first: from_ip(network.first), last: from_ip(network.last()) }
  }
}

pub fn Block.contains(self, address: Address) -> Bool { @first <= address <= @last }

pub fn Block.extended_to(self, last: Address) -> Block {
  if last > @last { Block { first: @first, last } } else { self }
}
