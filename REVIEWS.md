# Reviews

## 2027-01-07, at 713c29f
**No bug found.** Everything below ran through a separate program that added the package as a user would.

### What was tried
- 4 million random calls beside a model written for this review, on tiny tables and ranges at both ends of the ports. They mixed kept ports, host limits, forwards, loops, errors with cut quotes, IP options, padding, payloads that look like packets, ties, and times from negative to the largest. Every route, refusal, count and byte agreed, apart from a harmless 0xffff for 0 as the checksum of a ping's reply whose header is all zero. Both verify.
- 300,000 packets, most of them damaged or cut. None panicked, each refused one was left as it came, and the others' outer checksums stayed as right or as wrong as they were.
- 80,000 calls with `keeps_ports` off, beside the code from before that setting. The answers were identical.
- Odd networks and public addresses, a 65,535-byte datagram, `craft` up to and past its largest payloads, README.md's two programs and the demo.
- The benchmark, up to 1,000,000 conversations. Its times are near README.md's, with kept ports or without.

### For the owner to decide
Each of these follows README.md or NOTES.md, and each was seen. They could still hurt a user, worst first. P is the public address, A and B are 10.0.0.2:5000 and 10.0.0.3:5000, X is outside, and the timeouts are the defaults.

1. **With kept ports, a late answer goes to another host.** A sends X a datagram at 0 s, and B sends X one at 120 s. Both leave from P:5000, so X's answer to A at 121 s reaches B. A freed port can be used again at once, and kept ports make that certain where random ones make it rare. README.md only warns of forgers. Should a freed port rest first?
2. **A forger can hold a client's place for 124 minutes, not 4.** Port 80 is forwarded with a limit of 1. A SYN and a blind ACK come from X's address. The server answers the SYN, resets the bad ACK, and repeats its SYN with ACK at 1 s. That counts as open, and another client is refused as `port_at_limit` until 7,441 s. README.md's advice on choosing a limit allows 4 minutes for a half-open connection.
3. **One forged or damaged segment ends an idle connection.** A has an open connection to X. At 1 s a reset comes from X's address with any sequence number, or an ACK comes whose reset bit was flipped, so that its checksum is wrong. A would ignore either, but its next segment at 241 s is refused. With kept ports, the forger needn't guess A's public port.
4. **Removing a forward doesn't stop a client from making new connections.** X's connection is closed by both sides, and the forward is removed. X sends an ACK every 200 s, and its SYN at 800 s reaches the server. The port can't go to another server meanwhile (`port_taken`), and no call ends a conversation. An inside neighbor can start one there after the removal too.
5. **A peer alone can keep a host at its limit.** The host limit is 1, and A sends X one datagram. X sends one back at 100 s and every 290 s after. At 1,000 s, A's datagram to anyone else is still refused as `host_at_limit`.
6. **An inside host can act against its neighbors.** From its own address, B sends X "destination unreachable", quoting a datagram from X to A. It leaves from P as if A had sent it. By writing to A's public port, B also keeps that port held, so it can't be forwarded. And by forging A's address, it uses up A's share, as README.md warns.
7. **Clients can fill the table.** With a capacity of 2 and a client limit of 5, two strangers' SYNs leave A refused as `table_full`. README.md advises against such limits, but `add_forward` accepts them.

NOTES.md's two open questions still stand. A's second protocol, and B after A, each got a random port.

### What's called proved
Two slips, made together in a scratch copy, left every claim proved. README.md now lists both rules as only tested. The committed code is right in both.
- After a reset, the other side's next ACK gives the connection the handshake's timeout in place of the closed one. A test in behavior.tests catches it.
- A new gateway's time starts at 1 hour, so its first conversations outlast their timeouts.

## 2027-01-07, at 7401691
**No bug found.** This review looked where the one above didn't, again through separate programs that added the package. It didn't go over what README.md calls proved.

### What was tried
- Two home gateways behind a carrier's, with 200,000 packets that each matched one built from scratch in Python. They included loops from home to home, and errors in both directions that had RFC 4884 extensions or quoted a first fragment.
- 24,000 runs of two honest TCP endpoints with sequence numbers, which connect, get refused, close and reuse their ports. With no faults, or with loss alone, each connection got the right timeout. When packets also came late or twice, 279 of 12,000 didn't. See 8 and 9.
- Eight regular patterns of addresses and ports, such as scans, with 1,000 seeds each. No seed took more than about 3 times its pattern's median, with slow runs timed again.
- Memory, in full tables of up to 16,777,217 conversations. It matches README.md, with a host limit or without.
- A busy gateway and a copy of it give the same answers. A caller of every method can prove `never panics`, `terminates` and `never allocates`.

### For the owner to decide
These go on from the list above, with its names, and are worst first. Each was seen, and each follows README.md or NOTES.md. Cases 8 and 9 need no forger.

8. **A late FIN from an earlier connection cuts off a live one.** A and X close a connection at 0 s, and open another on the same ports at 1 s. A copy of X's old FIN comes at 2 s. They talk until 600 s, when A sends its FIN and waits for the answer. Only A has closed, which should allow 124 minutes, but X's answer at 840 s is refused. Without the copy it arrives. A late reset from a refused attempt also cuts the timeout, as in 3.
9. **A late SYN keeps a closed connection for 124 minutes.** Port 80 is forwarded with a limit of 1. X connects and sends its FIN at 0 s, a copy of its SYN comes at 1 s, and the server's FIN follows at 2 s. Both sides have closed, but another client is refused as `port_at_limit` until 7,442 s. Without the copy it gets in at 242 s.
10. **One wrong time stops all expiry.** The capacity is 2, and A has an open connection. One call is given the time since 1970 by mistake, with a packet that's refused as `malformed`. That ends A's connection, and every later time counts as no time passing. A sends two datagrams to different peers, and a year later B is still refused as `table_full`. No call reports the gateway's time or sets it back.
11. **With kept ports, any host can stand in for a server.** While port 8080 isn't forwarded, as just after a removal, 10.0.0.3 sends X a SYN from 8080. Forwarding the port now fails as `port_taken`. A's SYN to P:8080 reaches 10.0.0.3, and so does X's, from the port that was written to. With random ports a host can't choose which one it gets.
12. **A restart with the same seed gives one host's answer to another,** even without kept ports. With seed 1, A's datagram to X leaves from P:10817. The gateway is made again, and B's leaves from P:10817 too, so X's answer to A reaches B.
13. **A host that knows the seed can stall the gateway.** With seed 1 and kept ports, A writes to 65,536 peers that were chosen for that seed. That takes 6 s, and the one call that expires them takes 6 s more. With seed 2 the times are 16 ms and 2 ms. `Config` says to keep the seed secret, but README.md only warns that ports can be guessed.
14. **Two hosts' large datagrams can't be told apart once they're fragmented.** A and B each send X 2,000 bytes with IP identifier 7. Both leave with the same addresses, protocol and identifier, so X could mix their fragments. `craft` gives every packet identifier 0.
15. **An upstream router's errors are lost if its address is in the inside network.** With 10.0.0.0/8 inside, "fragmentation needed" from 10.200.0.1 outside is refused as `bad_source`, so A never learns to send less. So is one that the caller builds from P about a packet that has been translated.
