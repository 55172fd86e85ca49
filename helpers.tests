// What the tests of several modules share.
import addr { Addr, Endpoint, Net }
import ./nat { ClientLimit, Config, Forward, Gateway, HostLimit, Port, Protocols }

pub fn ip(text: Str) -> Addr { addr.parse(text) else panic("not an address") }

pub fn at(text: Str) -> Endpoint { addr.parse_endpoint(text) else panic("not an endpoint") }

pub fn endpoint(address: u32, port: u16) -> Endpoint { Endpoint { address: :v4(address), port } }

pub fn net(text: Str) -> Net { addr.parse_net(text) else panic("not a network") }

pub const public_address = ip("203.0.113.1")
pub const ann = at("10.0.0.2:5000")
pub const bob = at("10.0.0.3:5000")
pub const web = at("10.0.0.5:8080")
pub const server = at("198.51.100.7:53")
pub const other_server = at("192.0.2.9:53")
pub const xia = at("198.51.100.7:4000")
pub const yan = at("198.51.100.8:4000")

pub fn config() -> Config {
  Config { public_address, inside: net("10.0.0.0/8"), seed: 1 }
}

// The same, with an inside network of only 256 addresses
pub fn small_config(
  seed: u64 = 1,
  keeps_ports: Bool = false,
  host_limit: HostLimit? = none,
) -> Config {
  Config { ..config(), inside: net("10.0.0.0/24"), seed, keeps_ports, host_limit }
}

pub fn public(port: u16) -> Endpoint { Endpoint { address: public_address, port } }

pub fn forward(
  protocols: Protocols,
  public_port: Port,
  to: Endpoint,
  client_limit: ClientLimit = 5,
) -> Forward {
  Forward { public_port, server: to, protocols, client_limit }
}

// These return the packet as it leaves the gateway.
pub fn outgoing(edit gateway: Gateway, take bytes: List<u8>, now: Duration = 0s) -> List<u8> {
  _ = gateway.from_inside(edit bytes, now)
  bytes
}

pub fn incoming(edit gateway: Gateway, take bytes: List<u8>, now: Duration = 0s) -> List<u8> {
  host = gateway.from_outside(edit bytes, now)
  expect host == :v4(bytes.load_be32(16))
  bytes
}

pub fn looped(
  edit gateway: Gateway,
  take bytes: List<u8>,
  to: Addr,
  now: Duration = 0s,
) -> List<u8> {
  route = gateway.from_inside(edit bytes, now)
  expect route == :inside(to)
  bytes
}

// Like `outgoing`, but the packet has to go outside, and this returns just its public source.
pub fn outgoing_source(
  edit gateway: Gateway,
  take bytes: List<u8>,
  now: Duration = 0s,
) -> Endpoint {
  expect gateway.from_inside(edit bytes, now) == :outside
  endpoint(bytes.load_be32(12), bytes.load_be16(if bytes[9] == 1 { 24 } else { 20 }))
}

// Checks that a copy of the gateway loses its only conversation at just this time. That frees a
// port too, unless a forward holds it.
pub fn expect_to_end_at(take gateway: Gateway, end: Duration, frees_port: Bool = true) {
  free_before = gateway.free_port_count()
  gateway.advance_to(end - 1us)
  expect gateway.conversation_count() == 1 and gateway.free_port_count() == free_before
  gateway.advance_to(end)
  expect gateway.conversation_count() == 0
  expect gateway.free_port_count() == free_before + Int(frees_port)
}
