// Tells which side of the gateway an address belongs to.

must not panic

import addr { Addr, Net }

pub type BadConfig = not_ipv4 | bad_public_address | no_ports | no_hosts

BadConfig is Shown {
  fn text(self) -> Text {
    match self {
      :not_ipv4 => "the public address and the inside network have to be IPv4"
      :bad_public_address => "the public address has to be one host's, outside the inside network"
      :no_ports => "first_port is after last_port"
      :no_hosts => "no address in the inside network can be a host's"
    }
  }
}

// No single host elsewhere can have an address that's `nowhere`. Those are 0.x.x.x, loopback,
// multicast, broadcast, the reserved ones, and the two ends of an inside network of four or more.
pub type Place = inside | gateway | outside | nowhere

pub data Addresses { public: u32, network: u32, mask: u32 }

pub fn Addresses.new(public_address: Addr, inside: Net) -> Addresses fails BadConfig {
  claim if succeeds {
    any address: u32 { result.place_of(address) is :inside }
  }

  claim if fails :no_hosts {
    (inside.first, inside.mask()) is (:v4(network), :v4(mask)) and every address: u32 {
      refused = Addresses { public: 0, network, mask }
      not (refused.is_subnet() and refused.is_host(address))
    }
  }

  (:v4(public), :v4(network), :v4(mask)) =
    (public_address, inside.first, inside.mask()) else fail :not_ipv4

  addresses = Addresses { public, network, mask }
  if addresses.place_of(public) is not :gateway { fail :bad_public_address }
  if not addresses.has_hosts() { fail :no_hosts }
  addresses
}

// A network's lowest host is its first address or its second, unless it starts in 0.x.x.x.
fn Addresses.has_hosts(self) -> Bool {
  [@network, @network | 1, 0x0100_0000].any(address => @place_of(address) is :inside)
}

pub inline fn Addresses.place_of(self, address: u32) -> Place {
  claim if @is_subnet() { (result is :inside) == @is_host(address) }
  claim if @is_first_or_last(address) { result is not :inside }

  if address >> 24 is 0 | 127 | 224..=255 { return :nowhere }
  if address & @mask == @network {
    // A /31 or a /32 has no addresses to spare for the network itself or for broadcasts (RFC 3021).
    last = ~@mask
    return if last < 3 or 0 < address & last < last { :inside } else { :nowhere }
  }

  if address == @public { :gateway } else { :outside }
}

// Claims see the inside network as a range of this many addresses, where the code sees a mask.
spec fn Addresses.size(self) -> Int { 0x1_0000_0000 - Int(@mask) }

// Whether the mask is a prefix and the network has no bits after it, as is so of every Net.
spec fn Addresses.is_subnet(self) -> Bool { ~@mask & (~@mask +% 1) == 0 and @network & ~@mask == 0 }

// In a network of four or more addresses, these two stand for all of it.
pub spec fn Addresses.is_first_or_last(self, address: u32) -> Bool {
  @size() >= 4 and (address == @network or address == @network + @size() - 1)
}

spec fn Addresses.is_host(self, address: u32) -> Bool {
  @network <= address < @network + @size()
    and not @is_first_or_last(address)
    and (0x0100_0000 <= address < 0x7f00_0000 or 0x8000_0000 <= address < 0xe000_0000)
}
