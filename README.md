# nat
An address translating gateway, which lets many simulated hosts share one public IPv4 address. It
rewrites TCP, UDP and pings in place, in both directions, and patches their checksums without reading
a payload. It also translates the packet that's quoted in an ICMP error, and loops traffic back between
inside hosts. Ports can be forwarded to inside servers. It does no input or output: you give it each
packet and the time.

Add it to your project with `stet add PATH/TO/THIS/FOLDER local/nat`. Then:

```stet
import addr { Endpoint }
import local/nat { Config, Gateway }
import local/nat/craft

fn main() {
  public_address = addr.parse("203.0.113.1") else panic("not an address")
  inside = addr.parse_net("10.0.0.0/24") else panic("not a network")
  host = addr.parse_endpoint("10.0.0.2:5000") else panic("not an endpoint")
  server = addr.parse_endpoint("198.51.100.7:53") else panic("not an endpoint")

  // A fixed seed makes a simulation repeatable, but lets anyone who knows it guess the ports.
  seed = Random.bytes(8).load_le64(0)
  var gateway = Gateway.new(Config { public_address, inside, seed })

  var question = craft.udp(host, server, "ping?")
  match gateway.from_inside(edit question, now: 0s) {
    :outside => Console.print("send the question out")
    :inside(neighbor) => Console.print("send the question to {neighbor}")
  }

  seen = Endpoint { address: public_address, port: question.load_be16(20) }
  var answer = craft.udp(server, seen, "pong!")
  receiver = gateway.from_outside(edit answer, now: 20ms) catch refusal {
    Console.print("drop the answer: {refusal}")
    return
  }

  Console.print("send the answer to {receiver}")
}
```

Both calls fail with a `Refusal` (refusal.stet) if the packet should be dropped. `craft` builds packets
for simulated hosts. A segment's numbers are 0 unless you give them, as in `craft.tcp(host, server,
craft.ack, sequence: 1001, acknowledgment: 9001)`. `stet run demo/main.stet` shows an error, a looped
packet and a full gateway too.

## How it behaves
An inside endpoint gets one public port, by default a random one, and uses it for every peer. Its
traffic with one peer is a *conversation*, and from outside only that peer can answer. The port is freed
when its last conversation expires. By default there's room for 65,536 conversations on ports 1024 to
65535. `Config` can change those numbers, and these:

| A conversation that's | Expires after a silence of |
|-|-|
| UDP, with no answer yet | 2 minutes |
| UDP, answered | 5 minutes |
| A ping | 1 minute |
| TCP, before the handshake is complete | 4 minutes |
| TCP, open or closed by one side | 124 minutes |
| TCP, closed by both sides or reset | 4 minutes |

Fragments are refused, so reassemble them first. The gateway doesn't lower a TTL or send errors of its
own. In an inside network of four or more addresses, the first and the last aren't hosts, and their
packets are refused. An error from outside may come from the public address, or from any that an inside
host could have, as a provider's router may. It keeps that source, and has to quote a packet of a
conversation with an outside peer. NOTES.md has the finer rules.

### Late copies of TCP segments
The gateway remembers the sequence numbers of each side's latest SYN and FIN, and takes a segment for a
late copy if its number is an old one. That's a SYN that repeats its side's latest, or a FIN that comes
before that SYN or repeats the FIN of the connection before. A copy is delivered and restarts the timer,
but neither closes a connection nor reopens one. Resets aren't checked, and a connection whose numbers
are all 0 has no copies.

**The numbers can't always tell.** They wrap, so "before" means by up to 2 GB. A closed connection still
gets the longer timeout, of 124 minutes, in these cases:
- A side's FIN comes 2 to 4 GB after its SYN (or 6 to 8, and so on), and so looks old.
- A SYN comes from an earlier connection than its side's latest, and so looks new. It cancels its side's
  FIN, or may make the next one look old.
- Copies of both a SYN and its answer come, in that order. They look like a new connection that starts
  from the same numbers.

And an old FIN still counts, and so can cut a connection short, if it's numbered after its side's latest
SYN and isn't the last FIN that the conversation has had from that side. That takes a stray SYN as well,
or a host whose connections don't start from rising numbers.

## Keeping hosts' port numbers
Many real gateways change only the address, so that 10.0.0.2:5000 is seen as 203.0.113.1:5000. To do
that for TCP, UDP and pings' identifiers, including looped packets:

```stet
var gateway = Gateway.new(Config { public_address, inside, seed, keeps_ports: true })
```

An endpoint that needs a port then gets its own number, if that's in the configured range and nobody
holds it. Otherwise it gets a random free port. The protocols share one range, so if two hosts send from
5000, or one does by both TCP and UDP, **only the first keeps the number.** An endpoint that already
holds a port, such as a forward's server, goes on using that one, even if its own number is free.

A port *rests* for 2 minutes from the expiry or removal that frees it, so that the next host to send
from that number doesn't get late answers to the last. The host that held it can keep the number at
once. Another host gets a different random free port, unless no other is free. A resting port still
counts as free, and can be forwarded, or picked at random for an endpoint with another number. **An
answer that comes after the rest can still go astray,** and so can one to a port that was given out
during it. It reaches the port's new holder, if that has written to the same peer.

A kept port is counted and freed like any other, and lets no stranger in. But **kept ports are easier
for a forger to guess,** and a secret seed doesn't hide them. Someone who forges a peer's address only
needs the right ports to get a packet in, so leave the setting off if hosts rely on the gateway to
hide theirs.

## Limiting each host
By default, one host can take every conversation. To leave room for its neighbors, give a limit of 1 or
more:

```stet
var gateway = Gateway.new(Config { public_address, inside, seed, host_limit: 1000 })
```

A conversation counts against the inside address that started it until it expires, whatever its
protocol, port or phase. A looped one counts once, against its starter. A packet that would start one
too many is refused as `host_at_limit`. The host goes on using the conversations that it has, and its
neighbors can still reach it.

The gateway knows a host only by its packets' source address, so **the limit can't stop a host that
forges its neighbors' addresses.** That host can use up their shares, and fill the table.

A limit takes 1.4 MB more. That doesn't depend on the limit, the range of ports or the size of the
inside network. A host's count is in a hash table, which is only used when a conversation would start,
and when one expires.

## Forwarding a port
A *forward* lets outside peers start conversations with an inside server, by a datagram or a SYN. Those
conversations are the port's *clients*. You can add and remove forwards while the gateway runs:

```stet
import addr { Endpoint }
import local/nat { Config, Forward, Gateway }
import local/nat/craft

fn main() {
  public_address = addr.parse("203.0.113.1") else panic("not an address")
  inside = addr.parse_net("10.0.0.0/24") else panic("not a network")
  server = addr.parse_endpoint("10.0.0.5:8080") else panic("not an endpoint")
  visitor = addr.parse_endpoint("198.51.100.7:4000") else panic("not an endpoint")

  seed = Random.bytes(8).load_le64(0)
  var gateway = Gateway.new(Config { public_address, inside, seed })
  gateway.add_forward(Forward { public_port: 80, server, protocols: :tcp, client_limit: 5000 })

  var opening = craft.tcp(visitor, Endpoint { address: public_address, port: 80 }, craft.syn)
  receiver = gateway.from_outside(edit opening, now: 0s) catch refusal {
    Console.print("drop the SYN: {refusal}")
    return
  }

  Console.print("send the SYN to {receiver}")
  if gateway.forward_at(80) is some(status) {
    Console.print("port 80 has {status.client_count} of {status.forward.client_limit} clients")
  }

  gateway.remove_forward(80)  // The visitor's connection carries on.
}
```

The protocols are `:tcp`, `:udp` or `:both`, and both ports are from 1 to 65535. The public one may be
outside the configured range. The server holds it while the forward stands, and all that the server
sends in those protocols leaves from there. It sees each client's own address and port.

`add_forward` fails with a `BadForward` (forwards.stet) if the server isn't an inside host, if the port
is held other than by this server in exactly these protocols, or if the server holds another port in
one of them. So add a forward before its server sends anything. Adding it again sets its limit. These
calls don't take a time, so call `advance_to(now)` first if conversations may have expired.

**Removing a forward cuts nobody off.** It stops new clients, and new connections by those that it has:
a client's SYN without ACK is refused as `no_conversation`, unless it's still in its handshake.
Conversations carry on, and the server keeps the port until it has none left. A client that keeps
sending can stay for as long as it likes, and keep the port from going to another server. A lower limit
cuts nobody off either.

### Choosing a client limit
A packet that would start one client too many is refused as `port_at_limit`. A client counts until it
expires, so **closed and half-open connections count too,** by default for 4 minutes after their last
packet. An answered UDP question counts for 5. So allow for the clients that are active at once, plus
all that come and go within that timeout. A web site with 200 open connections and 20 short ones a
second needs 200 + 20 × 240 = 5,000.

Clients count toward the capacity, and against no host's limit. Keep the sum of the client limits well
below the capacity, so that a flood from outside leaves room for the inside hosts. A flood of SYNs can
still fill its own port, and keep new clients out. What the server starts isn't a client, and nor is a
neighbor that loops to the port. Those count against the host that started them.

## Speed
`Gateway.new` takes all the memory that's needed: up to 73 bytes for each conversation, and 2.2 MB for
the ports and their forwards, whatever the range. `keeps_ports` takes about 1 MB more. These are
nanoseconds for each packet on one core of a cloud Xeon, with the table full and the conversations in a
random order. To measure yours, run `stet build bench/main.stet -o tmp/bench`, and then tmp/bench.

| Conversations | Outgoing | Incoming | Refused as full |
|-:|-:|-:|-:|
| 1,000 | 50 | 40 | 40 |
| 64,512 | 100 | 70 | 65 |
| 1,000,000 | 300 | 200 | 150 |

A limit adds up to about 50 ns to starting a conversation, refusing one or ending one. A client's
packets cost about the same as any others, whether one port is forwarded or all of them are. Starting a
conversation takes about as long with `keeps_ports` as without, however many ports are held.

A call first ends the conversations that have expired, at 50 to 130 ns each. To spread that work over a
lull, call `advance_to(now)`.

## What's proved
These rules hold for any bytes, at any time, after any earlier calls, with `keeps_ports` on or off.

An *endpoint* here is a protocol, an address and a port, so 10.0.0.2:5000 is one endpoint in TCP and
another in UDP. The exception is a server that holds its port for both. A packet is *well formed* if
it's a whole TCP segment, UDP datagram or ping, or an error about one, and isn't a fragment or source
routed. The gateway believes a packet's addresses, and refuses none for its checksums or its sequence
numbers. So **the rules treat a forged or damaged packet like a real one.**

- **Who's let in.** A well-formed packet from an outside host is accepted if and only if it's for the
  public address, and either belongs to a conversation that's going on or starts a client. To belong,
  it needs the same public port, protocol, peer address and peer port. There's one exception: while a
  port has no forward, a client's SYN without ACK gets in only during its handshake. An error has to
  quote a packet of a conversation with an outside peer. It may come from any outside host, the public
  address or an inside host's, and keeps that source. Nothing else gets in from those last two.
- **Clients.** A stranger starts a client only by a datagram or a SYN to a port that's forwarded in that
  protocol, and reaches only its server. Such a packet is refused only if the port has its limit of
  clients or more, or else if the table is full. No other packet is given `port_at_limit`. A port's
  count is the number of conversations going on that outside peers started there, and none of those
  counts against a host.
- **Forwards.** Adding one fails just when the server isn't a host, the port is taken or the server has
  another. It names the first of those reasons, and changes nothing. Removing one fails just when there
  is none. Neither call ends, redirects or prolongs a conversation, or touches another port. A forward
  stays as it was added until you change it, whatever packets come. Its server sends from its port in
  its protocols, and nobody else does.
- **Who gets it.** A packet that's let in or looped back is readdressed to the inside endpoint that
  holds its port, and that's the host that you're told to send it to. One that goes out or is looped
  back comes from the public address, and from a port that its sender holds. An error's quote is
  rewritten to match. No other byte changes, apart from checksums.
- **Who's a host.** No packet is let in or looped back to the first or last address of an inside network
  of four or more. Its other addresses are all hosts, apart from 0.x.x.x, loopback and those from
  224.0.0.0 up. A gateway that's made has a possible host, and a network refused as `no_hosts` has none.
- **Checksums.** Every one that verified before verifies afterward: the IP header's, and TCP's, UDP's
  or ICMP's. That includes those in an error's quote. If the quote is cut short or padded, each whole
  checksum in it is patched as it would be in the whole packet. A UDP datagram without a checksum isn't
  given one.
- **Ports.** Two inside endpoints never hold the same port, and none holds two. A port stays with its
  endpoint for just as long as a conversation or a forward uses it, so the next to hold it inherits no
  conversation. A peer's late answer can still reach that next endpoint, if it has written to the same
  peer. An endpoint's port never changes while it has a conversation, and only a forward gives anyone a
  port outside the range.
- **Kept ports.** With `keeps_ports`, an endpoint that holds no port sends from its own number whenever
  that's in the range, nobody holds it and it isn't resting from another host. The setting brings no
  new reason to refuse a packet, and lets no stranger in.
- **Resting ports.** With `keeps_ports`, for 2 minutes after a conversation expires or a forward is
  removed, another host that sends from that port's number gets a different port, unless no other is
  free. That holds as long as the port has had no other holder since. No rest has more than 2 minutes to
  run, only an expiry or a removal starts one, and no packet is refused for one.
- **A full table.** A well-formed packet from an inside host that belongs to a conversation is always
  accepted. One that can start a conversation is only refused if its host is at the limit, if there's no
  room for it, or if its sender has no port and none is free. A looped one needs room for two, unless
  an endpoint writes to itself. The refusal names the first of those reasons that applies, and no other
  packet from the inside is given one of them.
- **Refusals.** A refused packet, from either side, is left as it was. The call only moves the time on,
  and ends the conversations that have expired by then.
- **The host limit.** A host's count is the number of conversations going on that it started. It's never
  over the limit, and a host that's below the limit is never refused because of it. No packet adds to a
  neighbor's count. One that belongs to a conversation, such as a SYN that reopens it, adds to nobody's.
- **Expiry.** A conversation ends when it has been quiet for the timeout of its *phase* (its row in the
  table of timeouts), and not before or after. A packet restarts only its own conversation's timer, for
  both hosts if it's looped, and an error restarts none.
- **Phases.** A conversation isn't answered or open until both of its sides have sent something. A
  datagram from each makes it answered, and an ACK from each opens it, unless there's been a reset or a
  FIN.
- **Closing.** An open TCP connection stays open until a reset, or a FIN from both sides, closes it.
  NOTES.md says which FINs count. After both FINs, it stays closed until a SYN, or the answer to one,
  starts the handshake again. After a reset, it isn't open again until the side that sent the reset
  sends more. That it keeps a closed connection's timeout in the meantime is only tested.
- **Copies.** A FIN that's up to 2 GB before its side's latest SYN counts only as an ACK. Sequence
  numbers make no difference to a reset, to a segment that's neither a SYN nor a FIN, or to a connection
  where they're all 0. The other copies are told by the FINs and requests that the gateway remembers,
  and that it remembers the right ones is only tested.
- **No crashes.** The gateway never panics. Translating a packet, or adding or removing a forward,
  always ends and never allocates.

### Where the proofs stop
- They take three files as definitions: wire.stet for what a packet says and when it's well formed,
  checksums.stet for what verifies, and rules.stet for what the gateway should do.
- They rely on the gateway's own code in the first three jobs under "What's only tested", so a mistake
  there could pass them.
- They take it that a `Net` has no bits set after its prefix, as Stet's `addr` package makes sure.
- They don't limit how long a call takes, or cover `Gateway.new` running out of memory.
- Some indexes are still checked at run time, though they're proved to be in range. `stet add` also
  lists five loops that may not terminate, which the claims rule out. A function of yours that calls
  the gateway can `claim never panics` and `claim terminates`, but Stet doesn't accept those calls under
  the lines `must not panic` and `must terminate`.

## What's only tested
- Which addresses count as outside.
- Which of the config's timeouts each phase gets, and their defaults.
- Which phase a packet leads to, beyond what **Phases**, **Closing** and **Copies** say.
- That a new gateway's time starts at 0, with no port resting.
- Which `Refusal` is given, apart from `host_at_limit`, `port_at_limit`, `table_full` and
  `out_of_ports`.
- Which configs are refused for a reason other than `no_hosts`, and which reason comes first.
- `conversation_count` and `free_port_count`.
- That the seed decides the ports that aren't kept, and that without `keeps_ports` it picks the ones
  that it always has. Nothing checks that they're hard to guess.
- That consecutive addresses spread over the hash tables.
- That `craft` builds the right bytes.

The tests run the gateway beside a plain model, and compare each packet that comes out with one that's
built from scratch.
