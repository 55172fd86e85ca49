# Notes

## Rules that must always hold
1. Two inside endpoints never hold the same public port at once, and an endpoint's port never changes while it has a conversation.
2. A reply, or an error about a packet, reaches only the host that owns its mapping, and only if it belongs to one of that host's conversations.
3. A patched checksum always verifies if the original did.
4. No packet can crash the gateway. One that's refused is left as it came, takes no port and disturbs no conversation, so a full table or a limit only stops new conversations.
5. A conversation lasts until it has been quiet for as long as its behavior allows, and no longer. Adding or removing a forward never ends, redirects or prolongs one.
6. No packet is ever let in or looped back to the first or last address of an inside network of four or more.
7. No host ever has more conversations counted against it than the limit, and no new client takes a port past its limit or uses up a host's share. Nobody is refused for a limit that hasn't been reached.
8. A stranger gets in only through a forward that stands, in one of its protocols, and reaches only its server. While a port has no forward, no client gets a SYN without ACK in, except during its handshake.
9. Only a forward gives anyone a port outside the range.
10. Ports are kept, and rest, only with `keeps_ports`. A sender that needs a port then never gets its own number while that's resting from another host, unless no other port is free.
11. No packet is refused because ports are kept or resting, or for its own sequence numbers.

## Other rules

### Ports
- The server of a forward for both TCP and UDP is one endpoint for as long as it holds that port, though a peer's TCP and UDP conversations with it are separate.
- An inside host can reach any port that's held, whether or not its holder has written to that host. Each of the two sees the other's public endpoint.
- A random port may be a number that another endpoint wants to keep later. An endpoint that didn't get its own number tries again once it has let its port go.
- Without `keeps_ports`, a freed port can be picked again at once.
- A rest counts from the expiry or the removal that frees the port, however late the gateway learns of an expiry.
- A resting port counts as free, and can be forwarded, or picked at random for an endpoint with another number. It starts a new rest, from that holder alone, when it's freed again.
- A port outside the range is never counted as free.

### Conversations
- An inside host starts a conversation with a UDP datagram, a TCP SYN or a ping's request. Other TCP segments are refused once their conversation has expired.
- Any packet of a conversation, from either side, restarts its timer, even if it's closed. An ICMP error doesn't restart it, and never ends one.
- A looped conversation counts twice toward the capacity, once for each host, unless an endpoint writes to itself.
- A host limit is 1 or more. A host at its limit goes on using its conversations, errors included, and its neighbors can still reach it.
- Reopening a closed conversation before it expires doesn't start another. It goes on counting against the same host or port, whichever side sends the SYN.
- The shortages come after every other reason to refuse a packet, in this order: `host_at_limit` or `port_at_limit`, then `table_full`, then `out_of_ports`.
- Time starts at 0 and never goes back. An earlier time counts as the latest one so far.

### TCP
- A reset only shortens the timeout, and is forgotten if the side that sent it carries on. If both sides sent one, both have to carry on.
- A SYN without ACK, FIN or RST, from either side, is a *request*, and starts a closed conversation afresh. Only a request reopens one that has had a FIN from both sides. Until then, any SYN cancels its own side's FIN, which may have been an earlier connection's.
- A request that's taken for a copy counts after all if the other side answers it. No SYN is taken for a copy while a reset stands, or if it answers the other side's.
- A FIN without an ACK doesn't count, and one that's taken for a copy counts as an ACK.
- Sequence numbers wrap, so "before" means by up to 2 GB. Those of a reset aren't checked, and a connection whose numbers are all 0 has no copies.
- A closed connection gets the timeout of an open one in three cases. One is that a side's FIN comes 2 to 4 GB after its SYN (or 6 to 8, and so on), and so looks old. Another is that a SYN comes from an earlier connection than its side's latest, and so looks new, which cancels that side's FIN or may make the next look old. The last is that copies of a SYN and then of its answer both come, and look like a new connection.
- An old FIN that isn't taken for a copy can cut a connection short. That takes a stray SYN as well, or a host whose connections don't start from rising numbers.
- A conversation is in its handshake while a side has yet to acknowledge anything, and no reset stands.

### Forwards
- A client stays a client of its port until it expires, even if the forward is removed and added again. What the server or a looping neighbor starts isn't a client, and counts against the host that started it.
- A server sees each client's own address and port.
- Adding, removing and looking up a forward don't move the time. They go by the latest that the gateway has been given.
- Adding a forward fails with the first that applies of `not_a_host`, `port_taken` and `server_has_port`. An IPv6 server is `not_a_host`.
- A `Forward` can't be built with a port of 0 or a limit below 1. That's the caller's mistake, as a `first_port` of 0 is, and not a reason that adding gives. Looking up or removing port 0 finds no forward.
- After a removal, a client's SYN without ACK is refused as `no_conversation`, whatever its other flags. The server can still start a new connection with that client, and keeps the port in the same protocols.

### Packets and addresses
- A ping to the public address is refused, from either side. The caller can answer it.
- The errors that are translated are "destination unreachable", "time exceeded" and "parameter problem". One has to be addressed to the sender of the packet that it quotes, and quote at least 8 bytes after that packet's IP header. Other ICMP messages, apart from pings, are refused.
- An error from the inside leaves with the public address, even if an inside router sent it. One from the outside keeps its source, which may be the public address or any that an inside host could have, as a provider's router may.
- A packet from the inside has to come from the inside network, and not be for it. One from the outside mustn't come from the inside network or the public address, unless it's an error, and an error that quotes a packet to either is refused as a bad source. Neither address may be 0.x.x.x, loopback, multicast, 255.255.255.255 or in 240.0.0.0/4.
- A packet from the first or last address of an inside network of four or more, an error included, is refused as a bad source, and so is an inside router's error about a packet to either. In a /31 or a /32, every address is a host. The public address can't be anywhere in the inside network.
- A gateway isn't made if no address in its inside network can be a host, as in 127.0.0.0/8. Any other fault of the config is reported before that one, which is `no_hosts`.
- A packet with a source route is refused. Other IP options, the IP identifier, payloads and padding are left alone, so a protocol that puts addresses in its payload, such as active FTP, isn't helped.
- A packet with a bad checksum is passed on with a bad one, and a UDP datagram that has none isn't given one. If a quote is cut short or padded, each whole checksum in it is patched as it would be in the whole packet. UDP's length and TCP's data offset aren't checked either.
