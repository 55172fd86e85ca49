# nat
An address translating gateway, which lets many simulated hosts share one public IPv4 address. It
rewrites TCP, UDP and pings in place, in both directions, and patches their checksums without reading
a payload. It also translates the packet that's quoted in an ICMP error, and loops traffic back between
inside hosts. It does no input or output: you give it each packet and the time.

Add it to your project with `stet add PATH/TO/THIS/FOLDER local/nat`. Then:

```stet
import addr { Endpoint }
import local/nat { Config, Gateway }
import local/nat/craft

fn main() {
  public_address = addr.parse("203.0.113.1") else panic("not an address")
  inside = addr.parse_net("10.0.0.0/24") else panic("not a network")
  host = addr.parse_endpoint("10.0.0.2:5000") else panic("not an endpoint")
  server = addr.parse_endpoint("198.51.100.7:53") else panic("not an endpoint")

  // A fixed seed makes a simulation repeatable, but lets anyone who knows it guess the ports.
  seed = Random.bytes(8).load_le64(0)
  var gateway = Gateway.new(Config { public_address, inside, seed })

  var question = craft.udp(host, server, "ping?")
  match gateway.from_inside(edit question, now: 0s) {
    :outside => Console.print("send the question out")
    :inside(neighbor) => Console.print("send the question to {neighbor}")
  }

  seen = Endpoint { address: public_address, port: question.load_be16(20) }
  var answer = craft.udp(server, seen, "pong!")
  receiver = gateway.from_outside(edit answer, now: 20ms) catch refusal {
    Console.print("drop the answer: {refusal}")
    return
  }

  Console.print("send the answer to {receiver}")
}
```

Both calls fail with a `Refusal` (refusal.stet) if the packet should be dropped. `craft` builds packets
for simulated hosts. `stet run demo/main.stet` shows an error, a looped packet and a full gateway too.

## How it behaves
An inside endpoint gets one public port, picked at random, and uses it for every peer. Its traffic with
one peer is a *conversation*, and from outside only that peer can answer. The port is freed when its
last conversation expires. By default there's room for 65,536 conversations on ports 1024 to 65535.
`Config` can change those numbers, and these:

| A conversation that's | Expires after a silence of |
|-|-|
| UDP, with no answer yet | 2 minutes |
| UDP, answered | 5 minutes |
| A ping | 1 minute |
| TCP, before the handshake is complete | 4 minutes |
| TCP, open or closed by one side | 124 minutes |
| TCP, closed by both sides or reset | 4 minutes |

Fragments are refused, so reassemble them first. The gateway doesn't lower a TTL or send errors of its
own. NOTES.md has the finer rules.

## Speed
`Gateway.new` takes all the memory that's needed: up to 48 bytes for each conversation, and 1.4 MB for
the ports. These are nanoseconds for each packet on one core of a cloud Xeon, with the table full and
the conversations in a random order. To measure yours, run `stet build bench/main.stet -o tmp/bench`,
and then tmp/bench.

| Conversations | Outgoing | Incoming | Refused as full |
|-:|-:|-:|-:|
| 1,000 | 50 | 40 | 40 |
| 64,512 | 100 | 70 | 65 |
| 1,000,000 | 300 | 200 | 150 |

A call first ends the conversations that have expired, at 50 to 130 ns each. To spread that work over a
lull, call `advance_to(now)`.

## What's proved
- Every checksum that verified before a packet was rewritten verifies afterward: the IP header's, and
  TCP's, UDP's or ICMP's. That includes those in an error's quote, judged on the bytes that were quoted.
- A port that's held is never handed out again, and no packet takes a port from its owner. A packet
  goes out with the public address and a port that its sender owns.
- A packet that's let in or looped back is readdressed to the owner of the port that it came to, and
  that's the host that you're told to send it to.
- A refused packet is left as it was, and changes nothing in the tables beyond the expiry that its time
  brings. If a packet's conversation is found, it isn't refused for lack of room.
- Reading and rewriting a packet's headers can't panic, and translating a packet never allocates.

## What's only tested
- That the right addresses and ports are read from a packet, and that its other bytes stay as they were.
- That the tables find each mapping and conversation that they hold, and so that good packets are
  passed and strangers' aren't.
- When conversations expire, and that a port is freed with its last one.
- That the tables never panic. Their indexes are checked at run time.

The tests run the gateway beside a plain model, and compare each packet that comes out with one that's
built from scratch.
