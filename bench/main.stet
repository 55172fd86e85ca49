// Times the gateway with its table full, at several sizes. Each packet is copied into a buffer
// first, as if it had just arrived, and the conversations take turns in a random order.
import addr { Endpoint }
import craft
import nat { Config, Forward, Gateway }
import random

const public_address = addr.parse("203.0.113.1") else panic("not an address")
const inside = addr.parse_net("10.0.0.0/8") else panic("not a network")
const packet_size = 40
const packet_count = 4_000_000

fn main() {
  Console.print("conversations     start       out        in    refuse    expire  (ns each)")
  for count in [1000, 64_512, 1_000_000] { measure(config(count), host_on_port_5000) }

  Console.print("with a limit for each host")
  for count in [1000, 64_512, 1_000_000] {
    measure(Config { ..config(count), host_limit: 1000 }, host_on_port_5000)
  }

  Console.print("keeping ports, where each host has its own number")
  for count in [1000, 64_512, 1_000_000] {
    measure(Config { ..config(count), keeps_ports: true }, host_with_own_port)
  }

  Console.print("keeping ports, where every host wants the same number")
  for count in [1000, 64_512, 1_000_000] {
    measure(Config { ..config(count), keeps_ports: true }, host_on_port_5000)
  }

  for forward_count in [1, 65_535] {
    Console.print("as clients of {forward_count.with_noun("forward", "forwards")}")
    for count in [1000, 64_512, 1_000_000] { measure_clients(count, forward_count) }
  }
}

fn config(capacity: Int) -> Config { Config { public_address, inside, seed: 1, capacity } }

fn measure(settings: Config, host: fn(Int) -> Endpoint) {
  count = settings.capacity
  var gateway = Gateway.new(settings)

  var openings = List<u8>()
  for n in 0..count { openings.extend(craft.tcp(host(n), peer(n), craft.syn)) }
  start = time_each(count, () => {
    for at in 0..openings.size by packet_size {
      _ = gateway.from_inside(edit openings[at..at + packet_size], 0s)
    }
  })

  var outgoing = List<u8>(), incoming = List<u8>(), newcomers = List<u8>(), rng = random.new(1)
  for _ in 0..1 << 20 {
    n = rng.below(count)
    seen = Endpoint { address: public_address, port: openings.load_be16(n * packet_size + 20) }
    outgoing.extend(craft.tcp(host(n), peer(n), craft.ack))
    incoming.extend(craft.tcp(peer(n), seen, craft.ack))
    newcomers.extend(craft.tcp(host(n), peer(count + n), craft.syn))
  }

  out = time_packets(outgoing, (edit packet, now) => { _ = gateway.from_inside(edit packet, now) })
  back =
    time_packets(incoming, (edit packet, now) => { _ = gateway.from_outside(edit packet, now) })
  refuse = time_packets(newcomers, (edit packet, now) => {
    _ = gateway.from_inside(edit packet, now) catch :table_full { return }
    panic("a full table took another conversation")
  })

  if gateway.conversation_count() != count { panic("a conversation was lost") }
  expire = time_each(count, () => gateway.advance_to(24h))
  if gateway.free_port_count() != 64_512 { panic("a port was never freed") }
  print_row(count, [start, out, back, refuse, expire])
}

// The same, where peers start every conversation and are spread evenly over the forwards.
fn measure_clients(count: Int, forward_count: Int) {
  var gateway = Gateway.new(config(count))
  forwards = List.filled_by(forward_count, n => Forward {
    public_port: u16(n + 1),
    server: Endpoint { address: :v4(u32(0x0a00_0001 + n)), port: 8080 },
    protocols: :both,
    client_limit: 1_000_000,
  })

  for forward in forwards { gateway.add_forward(forward) }
  seen = forwards.map(forward => Endpoint { address: public_address, port: forward.public_port })

  var openings = List<u8>()
  for n in 0..count {
    openings.extend(craft.tcp(peer(n), seen[n % forward_count], craft.syn))
  }

  start = time_each(count, () => {
    for at in 0..openings.size by packet_size {
      _ = gateway.from_outside(edit openings[at..at + packet_size], 0s)
    }
  })

  var outgoing = List<u8>(), incoming = List<u8>(), newcomers = List<u8>(), rng = random.new(1)
  for _ in 0..1 << 20 {
    n = rng.below(count)
    outgoing.extend(craft.tcp(forwards[n % forward_count].server, peer(n), craft.ack))
    incoming.extend(craft.tcp(peer(n), seen[n % forward_count], craft.ack))
    newcomers.extend(craft.tcp(peer(count + n), seen[n % forward_count], craft.syn))
  }

  out = time_packets(outgoing, (edit packet, now) => { _ = gateway.from_inside(edit packet, now) })
  back =
    time_packets(incoming, (edit packet, now) => { _ = gateway.from_outside(edit packet, now) })
  refuse = time_packets(newcomers, (edit packet, now) => {
    _ = gateway.from_outside(edit packet, now) catch :port_at_limit | :table_full { return }
    panic("a full table took another client")
  })

  if gateway.conversation_count() != count { panic("a client was lost") }
  expire = time_each(count, () => gateway.advance_to(24h))
  if gateway.forward_at(1)?.client_count != 0 { panic("a client was never counted out") }
  print_row(count, [start, out, back, refuse, expire])
}

fn print_row(count: Int, times: [F64]) {
  columns = times.map(ns => ns.to_fixed(1).pad_start(10))
  Console.print(count.with_commas().pad_start(13) + columns.join(""))
}

// Once every port is held, each host starts several conversations.
fn host_on_port_5000(n: Int) -> Endpoint {
  Endpoint { address: :v4(u32(0x0a00_0001 + n % 64_512)), port: 5000 }
}

// The numbers jump about the range, and cover all of it.
fn host_with_own_port(n: Int) -> Endpoint {
  Endpoint { ..host_on_port_5000(n), port: u16(1024 + n * 40_009 % 64_512) }
}

fn peer(n: Int) -> Endpoint { Endpoint { address: :v4(u32(0x2000_0000 + n)), port: 443 } }

inline fn time_packets<E>(packets: [u8], pass: fn(edit [u8], Duration) fails E) -> F64 fails E {
  var buffer = [u8(0); packet_size], at = 0
  time_each(packet_count, () => {
    for n in 0..packet_count {
      buffer.copy_from(packets[at..at + packet_size])
      pass(edit buffer, n * 1us)
      at = if at + packet_size == packets.size { 0 } else { at + packet_size }
    }
  })
}

// Returns the nanoseconds that each of the work's items took.
inline fn time_each<E>(count: Int, work: fn() fails E) -> F64 fails E {
  started = Clock.monotonic()
  work()
  (Clock.monotonic() - started).float_seconds() * 1e9 / F64(count)
}
