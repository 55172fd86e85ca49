# nat
This package is an address translating gateway for simulated networks. It lets many inside hosts
share one public IPv4 address, as a home router does. It rewrites TCP, UDP and pings in place, along
with the packets that ICMP errors quote, and it loops traffic back between inside hosts. It does no
input or output: you give it each packet and the time, and it tells you where to send the packet.

## Getting started
In your own Stet project, run `stet add PATH/TO/THIS/FOLDER local/nat`. This program sends a host's
question out through a gateway, and brings the answer back. `craft` builds the packets.

```stet
import addr { Endpoint }
import local/nat { Config, Gateway }
import local/nat/craft

fn main() {
  public_address = addr.parse("203.0.113.1") else panic("not an address")
  inside = addr.parse_net("10.0.0.0/24") else panic("not a network")
  host = addr.parse_endpoint("10.0.0.2:5000") else panic("not an endpoint")
  server = addr.parse_endpoint("198.51.100.7:53") else panic("not an endpoint")

  // The seed decides the ports. Use a fixed one only to repeat a simulation.
  seed = Random.bytes(8).load_le64(0)
  var gateway = Gateway.new(Config { public_address, inside, seed })

  var question = craft.udp(host, server, "ping?")
  match gateway.from_inside(edit question, now: 0s) {
    :outside => Console.print("send the question out")
    :inside(neighbor) => Console.print("send the question to {neighbor}")
  }

  // The server answers to the source port that the gateway wrote into the question.
  seen = Endpoint { address: public_address, port: question.load_be16(20) }
  var answer = craft.udp(server, seen, "pong!")
  receiver = gateway.from_outside(edit answer, now: 20ms) catch refusal {
    Console.print("drop the answer: {refusal}")
    return
  }

  Console.print("send the answer to {receiver}")
}
```

Save it as src/main.stet, and `stet run src/main.stet` prints:

```text
send the question out
send the answer to 10.0.0.2
```

Either call fails with a `Refusal` if the packet should be dropped, and refusal.stet lists the
reasons. Fragments are refused, so reassemble them first. The gateway doesn't lower a TTL or send
errors of its own. For a longer example, run `stet run demo/main.stet` in this folder.

## Ports and conversations
An *endpoint* is a protocol, an address and a port, where a ping's identifier counts as its port. An
inside endpoint gets one public port, by default a random one, and uses it for every peer. Its
traffic with one peer is a *conversation*.

By default there's room for 65,536 conversations, and all the protocols share ports 1024 to 65535.
`Config` can change those numbers, and these timeouts:

| A conversation that's | Expires after a silence of |
|-|-|
| UDP, with no answer yet | 2 minutes |
| UDP, answered | 5 minutes |
| A ping | 1 minute |
| TCP, before the handshake is complete | 4 minutes |
| TCP, open or closed by one side | 124 minutes |
| TCP, closed by both sides or reset | 4 minutes |

A late *copy* of a SYN or a FIN is delivered, but neither reopens a connection nor closes one. A SYN
is taken for a copy if it repeats the latest SYN of a side that has since sent a FIN. A FIN is taken
for one if it's numbered before its side's latest SYN, or if it repeats that side's last FIN after a
SYN with a new number. So when two connections start from the same numbers, the first one's FIN
isn't taken for a copy, and counts toward closing the second. `craft.tcp` numbers a segment 0 unless
you give it `sequence:`.

NOTES.md has the finer rules.

## Keeping hosts' port numbers
With `keeps_ports: true` in the config, 10.0.0.2:5000 is seen as 203.0.113.1:5000. An endpoint that
needs a port gets its own number if that's in the range and nobody holds it, and otherwise a random
one. So if two hosts send from 5000, or one does by both TCP and UDP, only the first keeps the
number.

A freed port then *rests* for 2 minutes, so that the next host doesn't get late answers to the last.
During a rest, only the host that last held the port can keep that number, unless no other port is
free.

## Limiting each host
By default, one host can take every conversation. With `host_limit: 1000` in the config, each inside
address can have at most 1,000 that it started, and a packet that would start another is refused as
`host_at_limit`. A looped conversation counts only against the host that started it.

## Forwarding a port
A *forward* lets outside peers start conversations with an inside server, by a datagram or a SYN.
Those conversations are the port's *clients*. To add one, import `Forward` too, and call
`gateway.add_forward(Forward { public_port: 80, server, protocols: :tcp, client_limit: 5000 })`.

The protocols are `:tcp`, `:udp` or `:both`, and the public port may be outside the range. The
server holds that port, and all that it sends in those protocols leaves from there. Adding fails if
the server isn't an inside host, if the port is held other than by this server in exactly these
protocols, or if the server holds another port in one of them. So add a forward before its server
sends anything. Adding it again sets its limit, and `forward_at(80)` returns it with its count of
clients.

`remove_forward(80)` stops new clients, and new connections by those that it has: a client's SYN
without ACK is refused once its handshake is over. Neither a removal nor a lower limit cuts anyone
off.

A packet that would start one client too many is refused as `port_at_limit`. Clients count against
no host, but they do take room, so keep the sum of the limits well below the capacity. A closed or
half-open connection counts until it expires, so a site with 200 open connections and 20 short ones
a second needs a limit of 200 + 20 × 240 = 5,000.

## Known limits
The gateway believes a packet's addresses and flags, and refuses none for its checksum or its
sequence numbers. Most of these limits follow from that.
- A forged SYN and ACK can hold a client's place for 124 minutes, and a flood of SYNs can fill a
  port.
- A forged or damaged reset can end an idle connection.
- A peer alone can keep a host at its limit, since its packets keep their conversation going. In the
  same way, a client can hold a port after its forward is removed.
- A host can send errors about a neighbor's traffic. By forging its neighbors' addresses, it can
  also use up their shares.
- One time that's far in the future stops expiry until the clock catches up.
- With kept ports, any host can take a port before it's forwarded, and a forger can guess the ports.
- A seed should be secret and new at each start. A known one lets a host guess the ports and stall
  the gateway, and a reused one repeats the ports.
- Two hosts' IP identifiers can collide, so a peer could mix up their packets if they're later
  fragmented.
- A late answer can reach a port's next holder, if that has written to the same peer.
- Sequence numbers can't always tell a copy. A closed connection may then last 124 minutes, or an
  open one be cut short, in the cases that NOTES.md lists.

## Speed and memory
`Gateway.new` takes all the memory that's needed, which is up to 73 bytes for each conversation and
2.5 MB for the ports. A host limit takes 1.2 MB more, and kept ports take 0.8 MB more.

These are nanoseconds for each packet on one core of a cloud Xeon, with the table full. To measure
yours, run `stet build bench/main.stet -o tmp/bench`, and then tmp/bench.

| Conversations | Outgoing | Incoming | Refused as full |
|-:|-:|-:|-:|
| 1,000 | 50 | 40 | 40 |
| 64,512 | 100 | 70 | 65 |
| 1,000,000 | 300 | 200 | 150 |

Each packet first ends the conversations that have expired, at 50 to 130 ns each. `advance_to(now)`
does just that, so call it to spread the work over a lull, or before you change or look up a
forward.

## What's proved
Stet proves these rules for any bytes, at any time, after any earlier calls. A packet is *well
formed* if it's a whole TCP segment, UDP datagram or ping, or an error about one, and isn't a
fragment or source routed.

**Ports.** Two inside endpoints never hold the same port, and none holds two. A port stays with its
endpoint for just as long as a conversation or a forward uses it.

**Who's let in.** A packet from outside gets in only if it belongs to a conversation or starts a
client. To belong, it or the packet that it quotes needs that conversation's protocol, public
endpoint and outside peer. A well-formed one that belongs, from an outside host, always gets in,
except for a client's SYN after a removal.

**Who gets it.** A packet that's let in or looped back goes to the endpoint that holds its port, and
never to the first or last address of an inside network of four or more. One that goes out comes
from the public address, and a port that its sender holds. An error's quote is rewritten to match,
and no other byte changes but checksums.

**Checksums.** Every checksum that verified before verifies afterward, including those in a quote.

**A full table.** A packet of a conversation is never refused for lack of room. A well-formed one
from an inside host that can start a conversation is only refused if the room, the ports or the
host's share has run out. A refused packet is left as it was, and changes no more than `advance_to`
would.

**Expiry.** A conversation ends when it has been quiet for its timeout, and not before or after. It
isn't answered or open until both sides have sent something. An open connection stays open until a
reset or a FIN from each side, and after both FINs only a new handshake reopens it. A FIN that's up
to 2 GB before its side's latest SYN doesn't count.

**The options.** The three sections above on keeping ports, limiting hosts and forwarding are proved
too, apart from their advice and the randomness of a port.

**No crashes.** The gateway never panics. Translating a packet, or adding or removing a forward,
always ends and never allocates.

The proofs take wire.stet, checksums.stet, rules.stet and the other spec functions as definitions,
and trust Stet's `addr` package to make a valid `Net`. They don't limit how long a call takes, or
cover `Gateway.new` running out of memory. `stet add` lists a few run-time checks and loops that the
claims show to be safe. So your own functions can `claim never panics` and `claim terminates`, but
can't call the gateway under `must not panic` or `must terminate`.

## What's only tested
The tests run the gateway beside a plain model, and compare each packet with one that's built from
scratch. They alone check the following, and the proofs take the code's word for the first three.
- The gateway knows which addresses are outside.
- Each row of the table of timeouts gets the right setting and default.
- A packet leads to the right row, beyond what **Expiry** says. That includes remembering the right
  FINs and SYNs to tell copies by, and keeping the short timeout after a reset.
- A new gateway's time starts at 0, with no port resting.
- A refused packet is given the right reason, where that isn't a shortage. So is a refused config,
  where that isn't `no_hosts`.
- `conversation_count` and `free_port_count` are right, and `craft` builds the right bytes.
- The seed decides the random ports, and consecutive addresses spread over the hash tables. Nothing
  checks that the ports are hard to guess.

To check it all yourself, run `stet prove` and `stet test` in this folder.
