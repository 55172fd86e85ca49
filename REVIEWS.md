# Reviews

## 2027-01-07, at 713c29f
**No bug found.** Everything below ran through a separate program that added the package as a user would.

### What was tried
- 4 million random calls beside a model written for this review, on tiny tables and ranges at both ends of the ports. They mixed kept ports, host limits, forwards, loops, errors with cut quotes, IP options, padding, payloads that look like packets, ties, and times from negative to the largest. Every route, refusal, count and byte agreed, apart from a harmless 0xffff for 0 as the checksum of a ping's reply whose header is all zero. Both verify.
- 300,000 packets, most of them damaged or cut. None panicked, each refused one was left as it came, and the others' outer checksums stayed as right or as wrong as they were.
- 80,000 calls with `keeps_ports` off, beside the code from before that setting. The answers were identical.
- Odd networks and public addresses, a 65,535-byte datagram, `craft` up to and past its largest payloads, README.md's two programs and the demo.
- The benchmark, up to 1,000,000 conversations. Its times are near README.md's, with kept ports or without.

### For the owner to decide
Each of these follows README.md or NOTES.md, and each was seen. They could still hurt a user, worst first. P is the public address, A and B are 10.0.0.2:5000 and 10.0.0.3:5000, X is outside, and the timeouts are the defaults.

1. **With kept ports, a late answer goes to another host.** A sends X a datagram at 0 s, and B sends X one at 120 s. Both leave from P:5000, so X's answer to A at 121 s reaches B. A freed port can be used again at once, and kept ports make that certain where random ones make it rare. README.md only warns of forgers. Should a freed port rest first?
2. **A forger can hold a client's place for 124 minutes, not 4.** Port 80 is forwarded with a limit of 1. A SYN and a blind ACK come from X's address. The server answers the SYN, resets the bad ACK, and repeats its SYN with ACK at 1 s. That counts as open, and another client is refused as `port_at_limit` until 7,441 s. README.md's advice on choosing a limit allows 4 minutes for a half-open connection.
3. **One forged or damaged segment ends an idle connection.** A has an open connection to X. At 1 s a reset comes from X's address with any sequence number, or an ACK comes whose reset bit was flipped, so that its checksum is wrong. A would ignore either, but its next segment at 241 s is refused. With kept ports, the forger needn't guess A's public port.
4. **Removing a forward doesn't stop a client from making new connections.** X's connection is closed by both sides, and the forward is removed. X sends an ACK every 200 s, and its SYN at 800 s reaches the server. The port can't go to another server meanwhile (`port_taken`), and no call ends a conversation. An inside neighbor can start one there after the removal too.
5. **A peer alone can keep a host at its limit.** The host limit is 1, and A sends X one datagram. X sends one back at 100 s and every 290 s after. At 1,000 s, A's datagram to anyone else is still refused as `host_at_limit`.
6. **An inside host can act against its neighbors.** From its own address, B sends X "destination unreachable", quoting a datagram from X to A. It leaves from P as if A had sent it. By writing to A's public port, B also keeps that port held, so it can't be forwarded. And by forging A's address, it uses up A's share, as README.md warns.
7. **Clients can fill the table.** With a capacity of 2 and a client limit of 5, two strangers' SYNs leave A refused as `table_full`. README.md advises against such limits, but `add_forward` accepts them.

NOTES.md's two open questions still stand. A's second protocol, and B after A, each got a random port.

### What's called proved
Two slips, made together in a scratch copy, left every claim proved. README.md now lists both rules as only tested. The committed code is right in both.
- After a reset, the other side's next ACK gives the connection the handshake's timeout in place of the closed one. A test in behavior.tests catches it.
- A new gateway's time starts at 1 hour, so its first conversations outlast their timeouts.
