// What a caller says to forward a public port to an inside server, and what it's told.

must not panic

import addr
import ./mappings { Holder, Port, ProtocolSet }
import ./packet { Endpoint }

pub type ClientLimit = Int where it >= 1

pub type Protocols = tcp | udp | both

pub data Forward {
  public_port: Port,  // It may be outside the range that ports are picked from.
  server: addr.Endpoint,
  protocols: Protocols,
  client_limit: ClientLimit,  // The most conversations at once that outside peers may have started
} where server.port >= 1

// The count can be over the limit, if the limit has been lowered.
pub data ForwardStatus { forward: Forward, client_count: Size }

// Why a forward can't be added. It's the first of these that applies.
pub table BadForward | reason: Str {
  not_a_host         | "the server's address isn't an inside host's"
  port_taken         | "the public port is held, other than by this server in exactly these protocols"
  server_has_port    | "the server holds another public port in one of these protocols"
}

BadForward is Shown {
  fn text(self) -> Text { @reason }
}

pub data NotForwarded { public_port: u16 }

NotForwarded is Shown {
  fn text(self) -> Text { "port {@public_port} has no forward" }
}

// The server as its port's holder, or none if its address isn't IPv4
internal fn Forward.holder(self) -> Holder? {
  :v4(address) = @server.address else return none
  protocols: ProtocolSet = match @protocols {
    :tcp => :only(:tcp)
    :udp => :only(:udp)
    :both => :tcp_and_udp
  }

  Holder { protocols, endpoint: Endpoint { address, port: @server.port } }
}

pub spec fn can_be_server(holder: Holder) -> Bool {
  holder.endpoint.port >= 1 and holder.protocols != :only(:icmp)
}

internal fn Forward.of(public_port: Port, holder: Holder, client_limit: ClientLimit) -> Forward {
  proved require can_be_server(holder)

  protocols: Protocols = match holder.protocols {
    :only(protocol) => if protocol is :tcp { :tcp } else { :udp }
    :tcp_and_udp => :both
  }

  server = addr.Endpoint { address: :v4(holder.endpoint.address), port: holder.endpoint.port }
  Forward { public_port, server, protocols, client_limit }
}
