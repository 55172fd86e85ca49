# Notes

## Open questions
SPEC.md is a brief, so these were decided without the owner.
- **Should fragments be translated?** They're refused, as only the first one has ports. A caller that expects them has to reassemble them first.
- **May an outside stranger use a mapped port?** No. Only the address and port that the inside endpoint wrote to can answer it. Inside hosts can reach any mapped port, so that looping back needs no setup.
- **Do TCP, UDP and ping each get their own ports?** No. They share one range, so "the same public port" means the same number, whatever the protocol.
- **Should one host be kept from filling the table?** SPEC.md gives no quota, so there's none, and one host can take every port with 64,512 datagrams.
- **May a peer keep a conversation going by itself?** Yes, even a closed one, by sending a packet within each timeout. That holds the port after the host has gone. If only the inside restarted the timer, a stream that only flows inward would be cut off.
- **Should a freed port rest before it's used again?** It doesn't. If its next owner writes to the same peer, a reply to the expired conversation counts as one to the new. A rest would leave fewer ports for a busy gateway.

## Rules that must always hold
1. Two inside endpoints never hold the same public port at once.
2. A reply, or an error about a packet, reaches only the host that owns its mapping, and only if it belongs to one of that host's conversations.
3. A patched checksum always verifies if the original did.
4. A full table refuses new conversations without breaking existing ones.
5. A conversation lasts until it has been quiet for as long as its behavior allows, and no longer.
6. No packet can crash the gateway, and one that's refused is left as it came.
7. No packet is ever let in or looped back to the first or last address of an inside network of four or more.

## Other rules
- An inside endpoint is a protocol, an address and a port. A ping's identifier counts as its port.
- Only an inside host starts a conversation, with a UDP datagram, a TCP SYN or a ping's request. Other TCP segments are refused once their conversation has expired.
- Any packet of a conversation, from either side, restarts its timer. An ICMP error doesn't, and never ends one.
- TCP's sequence numbers aren't checked. So a reset only shortens the timeout, and is forgotten if the side that sent it carries on. If both sides sent one, both have to carry on.
- A SYN without ACK, FIN or RST, from either side, starts a closed conversation afresh. Nothing else reopens one that has had a FIN from both sides. Until then, any SYN cancels its own side's FIN, which may have been an earlier connection's. A FIN without an ACK doesn't count.
- A looped conversation counts twice toward the capacity, once for each host, unless an endpoint writes to itself. Each host sees the other's public endpoint.
- A ping to the public address is refused, from either side. The caller can answer it.
- The errors that are translated are "destination unreachable", "time exceeded" and "parameter problem". One has to be addressed to the sender of the packet that it quotes, and quote at least 8 bytes after that packet's IP header. Other ICMP messages, apart from pings, are refused.
- An error from the inside leaves with the public address, even if an inside router sent it.
- A packet from the inside has to come from the inside network, and not be for it. One from the outside mustn't come from the inside network or the public address. Neither address may be 0.x.x.x, loopback, multicast, 255.255.255.255 or in 240.0.0.0/4.
- In an inside network of four or more addresses, the first and the last aren't hosts. A packet from either, an error included, is refused as a bad source, and so is an inside router's error about a packet to either. In a /31 or a /32, every address is a host. The public address can't be anywhere in the inside network.
- A gateway isn't made if no address in its inside network can be a host, as in 127.0.0.0/8. Any other fault of the config is reported before that one, which is `no_hosts`.
- A packet with a source route is refused. Other IP options, the IP identifier, payloads and padding are left alone, so a protocol that puts addresses in its payload, such as active FTP, isn't helped.
- Checksums aren't verified, so a packet with a bad one is passed on with a bad one. A UDP datagram that has no checksum isn't given one. UDP's length and TCP's data offset aren't checked either.
- Time starts at 0 and never goes back. An earlier time counts as the latest one so far.
