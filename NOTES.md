# Notes

## Rules that must always hold
1. Two inside endpoints never hold the same public port at once.
2. A reply, or an error about a packet, reaches only the host that owns its mapping, and only if it belongs to one of that host's conversations.
3. A patched checksum always verifies if the original did.
4. A full table refuses new conversations without breaking existing ones.
5. A conversation lasts until it has been quiet for as long as its behavior allows, and no longer.
6. No packet can crash the gateway, and one that's refused is left as it came.
7. No packet is ever let in or looped back to the first or last address of an inside network of four or more.
8. No host ever has more conversations counted against it than the limit, and one that's below the limit is never refused because of it.
9. A packet that's refused for a limit is left as it came, takes no port, and disturbs no conversation.
10. A stranger gets in only through a forward that stands, in one of its protocols, and reaches only its server.
11. No new client takes a port past its limit or uses up a host's share, and none is refused for the limit while the port is below it.
12. Adding or removing a forward never ends, redirects or prolongs a conversation.
13. Without `keeps_ports`, which is the default, no port is kept or rests, and a seed picks the ports that it did before that setting existed.
14. Only a forward gives anyone a port outside the range.
15. An endpoint's public port never changes while it has a conversation.
16. With `keeps_ports`, a sender that needs a port never gets its own number while that's resting from another host, unless no other port is free.
17. No packet is refused because a port is resting, or for its own sequence numbers.
18. While a port has no forward, no client gets a SYN without ACK in, except during its handshake.

## Other rules
- An inside endpoint is a protocol, an address and a port. A ping's identifier counts as its port. The server of a forward for both TCP and UDP is one endpoint for as long as it holds that port, though a peer's TCP and UDP conversations with it are separate.
- TCP, UDP and pings share one range of ports, so "the same public port" means the same number, whatever the protocol.
- With `keeps_ports`, an endpoint that needs a public port gets its own number, if that's in the range, nobody holds it and it isn't resting from another host. Otherwise it gets a random free port, which may be a number that another endpoint wants later. The setting brings no new reason to refuse a packet.
- A host that sends from one number by both TCP and UDP keeps it only in the first. A forward for both protocols gives it to both.
- An endpoint that holds a port goes on using it, even if its own number comes free. It tries for that again once it has let the port go.
- An outside stranger can't use a port that a host was given for its own conversations, kept or random, unless it's made a forward. An inside host can reach any mapped port.
- Without `keeps_ports`, a freed port can be picked again at once. With it, a port rests for 2 minutes from the expiry or removal that frees it, however late the gateway learns of an expiry. It rests from its last holder alone, so a port that's forwarded or picked during a rest starts a new one when it's freed again.
- An inside host starts a conversation with a UDP datagram, a TCP SYN or a ping's request. An outside peer starts one only through a forward, with a datagram or a SYN. Other TCP segments are refused once their conversation has expired.
- Any packet of a conversation, from either side, restarts its timer, so a peer's packets alone can keep one going, even a closed one. An ICMP error doesn't restart it, and never ends one.
- A reset's sequence number isn't checked. So a reset only shortens the timeout, and is forgotten if the side that sent it carries on. If both sides sent one, both have to carry on.
- A SYN without ACK, FIN or RST, from either side, starts a closed conversation afresh. Only such a SYN reopens one that has had a FIN from both sides. Until then, any SYN cancels its own side's FIN, which may have been an earlier connection's. A SYN that's taken for a copy does neither, unless it's a request and the other side answers it. No SYN is taken for a copy while a reset stands, or if it answers the other side's. A FIN without an ACK doesn't count, and one that's taken for a copy counts as an ACK.
- A looped conversation counts twice toward the capacity, once for each host, unless an endpoint writes to itself. Each host sees the other's public endpoint.
- The config may limit the conversations of each host, to 1 or more. By default there's no limit. A host is an inside address, with all its protocols and ports together.
- A conversation counts against the host that started it until it expires, in whatever phase. A looped one counts once, against its starter alone.
- A SYN that reopens a closed conversation before it expires doesn't start another. The count stays where it was, whichever side sends it.
- A packet that would take its sender past the limit is refused as `host_at_limit`. That reason comes before a full table or a lack of ports, and after every other.
- A host at its limit goes on using its conversations, errors included, and a neighbor can still reach its mapped ports.
- A forward's server holds its public port while the forward stands, and all that it sends in those protocols leaves from there. The port may be outside the configured range, but such a port is never picked for anyone or counted as free.
- A conversation that an outside peer starts is a client of its port until it expires, in whatever phase, even if the forward is removed and added again. It counts once toward the capacity, and against no host. A conversation that the server or a looping neighbor started is never a client, whoever reopens it.
- A packet that would start a client is refused as `port_at_limit` if the port has its limit of clients or more. That reason comes before a full table, and after every other.
- Adding a forward fails with the first that applies of `not_a_host`, `port_taken` (it's held, other than by this server in exactly these protocols) and `server_has_port` (another one, in one of these protocols). An IPv6 server is `not_a_host`. Adding a forward again sets its limit, and its clients stay.
- A `Forward` can't be built with a port of 0 or a limit below 1. That's the caller's mistake, as a `first_port` of 0 is, and not a reason that adding gives. Looking up or removing port 0 finds no forward.
- Removing a forward stops new clients. Its conversations carry on, but a client's SYN without ACK is refused as `no_conversation`, whatever its other flags, unless that conversation is in its handshake: a side has yet to acknowledge anything, and no reset stands. So a client can't start a new connection, though the server can. The server keeps the port, in the same protocols, until it has no conversations left.
- Adding, removing and looking up a forward don't move the time. They go by the latest that the gateway has been given.
- A ping to the public address is refused, from either side. The caller can answer it.
- The errors that are translated are "destination unreachable", "time exceeded" and "parameter problem". One has to be addressed to the sender of the packet that it quotes, and quote at least 8 bytes after that packet's IP header. Other ICMP messages, apart from pings, are refused.
- An error from the inside leaves with the public address, even if an inside router sent it.
- A packet from the inside has to come from the inside network, and not be for it. One from the outside mustn't come from the inside network or the public address, unless it's an error, and an error that quotes a packet to either is refused as a bad source. Neither address may be 0.x.x.x, loopback, multicast, 255.255.255.255 or in 240.0.0.0/4.
- In an inside network of four or more addresses, the first and the last aren't hosts. A packet from either, an error included, is refused as a bad source, and so is an inside router's error about a packet to either. In a /31 or a /32, every address is a host. The public address can't be anywhere in the inside network.
- A gateway isn't made if no address in its inside network can be a host, as in 127.0.0.0/8. Any other fault of the config is reported before that one, which is `no_hosts`.
- Fragments are refused, as only the first one has ports.
- A packet with a source route is refused. Other IP options, the IP identifier, payloads and padding are left alone, so a protocol that puts addresses in its payload, such as active FTP, isn't helped.
- Checksums aren't verified, so a packet with a bad one is passed on with a bad one. A UDP datagram that has no checksum isn't given one. UDP's length and TCP's data offset aren't checked either.
- Time starts at 0 and never goes back. An earlier time counts as the latest one so far.
