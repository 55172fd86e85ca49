// Why the gateway won't pass a packet on.
pub table Refusal | reason: Str {
  malformed       | "the packet is cut short, or its headers contradict each other"
  unsupported     | "the packet isn't TCP, UDP, a ping or an ICMP error over IPv4"
  fragment        | "the packet is a fragment"
  source_route    | "the packet has a source route"
  bad_source      | "the packet's source isn't a host on the side that it came from"
  bad_destination | "the packet's destination isn't reached through the gateway"
  no_conversation | "the packet isn't part of a conversation, and can't start one"
  table_full      | "another conversation would exceed the gateway's capacity"
  out_of_ports    | "every public port from first_port to last_port is held"
  host_at_limit   | "another conversation would take the packet's sender past host_limit"
  port_at_limit   | "another client would take the packet's port past its forward's client_limit"
}

Refusal is Shown {
  fn text(self) -> Text { @reason }
}
