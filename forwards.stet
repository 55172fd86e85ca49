// Forwards, which open a public port to an inside server's clients: what a caller says and is told,
// and what the gateway remembers of each.

must not panic

import addr
import ./mappings { Holder, Port, ProtocolSet, max_port }
import ./packet { Endpoint }

pub type ClientLimit = Int where it >= 1

pub type Protocols = tcp | udp | both

pub data Forward {
  public_port: Port,  // It may be outside the range that ports are picked from.
  server: addr.Endpoint,
  protocols: Protocols,
  client_limit: ClientLimit,  // The most conversations at once that outside peers may have started
} where server.port >= 1

// The count can be over the limit, if the limit has been lowered.
pub data ForwardStatus { forward: Forward, client_count: Size }

// Why a forward can't be added. It's the first of these that applies.
pub table BadForward | reason: Str {
  not_a_host         | "the server's address isn't an inside host's"
  port_taken         | "the public port is held, other than by this server in exactly these protocols"
  server_has_port    | "the server holds another public port in one of these protocols"
}

BadForward is Shown {
  fn text(self) -> Text { @reason }
}

pub data NotForwarded { public_port: u16 }

NotForwarded is Shown {
  fn text(self) -> Text { "port {@public_port} has no forward" }
}

// The server as its port's holder, or none if its address isn't IPv4
internal fn Forward.holder(self) -> Holder? {
  :v4(address) = @server.address else return none
  protocols: ProtocolSet = match @protocols {
    :tcp => :only(:tcp)
    :udp => :only(:udp)
    :both => :tcp_and_udp
  }

  Holder { protocols, endpoint: Endpoint { address, port: @server.port } }
}

pub spec fn can_be_server(holder: Holder) -> Bool {
  holder.endpoint.port >= 1 and holder.protocols != :only(:icmp)
}

internal fn Forward.of(public_port: Port, holder: Holder, client_limit: ClientLimit) -> Forward {
  proved require can_be_server(holder)

  protocols: Protocols = match holder.protocols {
    :only(protocol) => if protocol is :tcp { :tcp } else { :udp }
    :tcp_and_udp => :both
  }

  server = addr.Endpoint { address: :v4(holder.endpoint.address), port: holder.endpoint.port }
  Forward { public_port, server, protocols, client_limit }
}

// A port is forwarded if it has a limit, and its holder in the mappings is then the server. Clients
// outlast a forward that's removed, so a port with no limit can still have a count.
type Clients { limit: ClientLimit?, count: u32 }

pub type Forwards { by_port: List<Clients> }
  claim @by_port.size == max_port + 1

pub fn Forwards.new() -> Forwards {
  claim every port: u16 { result.limit_of(port) is none and result.count_of(port) == 0 }

  Forwards { by_port: List.filled(Int(max_port) + 1, Clients { limit: none, count: 0 }) }
}

// Returns none unless the port is forwarded.
pub inline fn Forwards.limit_of(self, port: u16) -> ClientLimit? { @by_port[port].limit }

pub inline fn Forwards.count_of(self, port: u16) -> Size { @by_port[port].count }

pub inline fn Forwards.set_limit(edit self, port: u16, limit: ClientLimit?) {
  @by_port[port].limit = limit
}

pub inline fn Forwards.add_client(edit self, port: u16) {
  proved require @count_of(port) < u32.max_value()

  @by_port[port].count += 1
}

pub inline fn Forwards.remove_client(edit self, port: u16) {
  proved require @count_of(port) > 0

  @by_port[port].count -= 1
}
