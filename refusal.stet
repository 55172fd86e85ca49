// Why the gateway won't pass a packet on.
pub table Refusal | reason: Str {
  malformed       | "the packet is cut short, or its headers contradict each other"
  unsupported     | "the packet isn't TCP, UDP, a ping or an ICMP error over IPv4"
  fragment        | "the packet is a fragment"
  source_route    | "the packet has a source route"
}

Refusal is Shown {
  fn text(self) -> Text { @reason }
}
