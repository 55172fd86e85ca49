type Small = Int where 0 <= it < 6
type Step = use(Small) | reserve(Small, Small, Bool) | release(Small)

fn numbered(n: Int) -> Owner {
  Owner { protocol: Protocol.all[n % 3], endpoint: Endpoint { address: u32(n / 3), port: 80 } }
}

fn Mappings.open(edit self, owner: Owner) -> u16 {
  port = @draw_port()
  @open_at(port, Holder.of(owner))
  port
}

// A real table has so many buckets that a few owners would seldom share one.
fn crowded(first: Port, last: Port, seed: u64) -> Mappings {
  var dice = Dice.new(seed)
  hasher = Hasher.new(1, dice.roll())
  buckets = List.filled(hasher.bucket_count(), no_port)
  Mappings { ..Mappings.new(first, last, dice), hasher, buckets }
}

test "the table agrees with a list that has an item for each use" (steps: List<Step>, seed: u64) {
  var table = crowded(100, 103, seed), uses = List<(Holder, u16)>()
  for step in steps {
    match step {
      :use(n) => if table.port_of(numbered(n)) is some(port) {
        table.share(port)
        uses.push(uses.first_where(use => use.1 == port) else panic("a held port has a use"))
      } else if table.free_count > 0 {
        port = table.open(numbered(n))
        expect 100 <= port <= 103 and uses.all(use => use.1 != port)
        uses.push((Holder.of(numbered(n)), port))
      }
      :reserve(n, offset, has_both) => {
        port = u16(99 + offset)
        var holder = Holder.of(numbered(n))
        if has_both { holder.protocols = :tcp_and_udp }
        owners = Protocol.all.filter_map(protocol => holder.owner_in(protocol))
        has_port = uses.any(use => owners.any(owner => use.0.includes(owner)))
        expect table.has_port_for(holder) == has_port
        if not has_port and uses.all(use => use.1 != port) {
          table.open_at(port, holder)
          uses.push((holder, port))
        }
      }
      :release(n) => if n < uses.size { table.release(uses.remove(n).1) }
    }

    expect table.free_count == 4 - Set.of(uses.map(use => use.1)).count(port => 100 <= port <= 103)
    for n in 0..6 {
      expect table.port_of(numbered(n)) == uses.first_where(use => use.0.includes(numbered(n)))?.1
      expect table.holder_of(u16(99 + n)) == uses.first_where(use => use.1 == 99 + n)?.0
    }
  }
}

test "an endpoint that differs from a port's owner in one bit doesn't find that port" (seed: u64) {
  var table = crowded(9, 9, seed)
  owner = numbered(3)
  expect table.open(owner) == 9
  for bit in 0..48 {
    var other = copy owner
    if bit < 32 {
      other.endpoint.address ^= u32(1) << bit
    } else {
      other.endpoint.port ^= u16(1) << (bit - 32)
    }

    expect table.port_of(other) is none
  }
}

test "every port can be held at once, and then again by others" {
  var table = Mappings.new(1, 0xffff, Dice.new(7))
  for first in [0, 100_000] {
    ports = List.filled_by(0xffff, n => table.open(numbered(first + n)))
    expect table.free_count == 0 and Set.of(ports).size == 0xffff
    for n, port in ports {
      expect table.port_of(numbered(first + n)) == port
      table.release(port)
      expect table.port_of(numbered(first + n)) is none
    }
  }
}

fn first_ports(seed: u64) -> List<u16> {
  var table = Mappings.new(1024, 0xffff, Dice.new(seed))
  List.filled_by(8, n => table.open(numbered(n)))
}

test "the seed decides which ports are picked" {
  expect first_ports(1) == first_ports(1) and first_ports(1) != first_ports(2)
  expect not first_ports(1).is_sorted()
}

test "a holder of TCP and UDP is an owner in each, and not in pings" {
  holder = Holder { protocols: :tcp_and_udp, endpoint: numbered(0).endpoint }
  expect [0, 1, 2, 3].map(n => holder.includes(numbered(n))) == [true, true, false, false]
}

test "a seed picks the ports that it always has, even among freed ones" {
  var table = Mappings.new(100, 107, Dice.new(1)), ports = List<u16>()
  for n in 0..12 {
    ports.push(table.open(numbered(n)))
    if n % 2 == 1 { table.release(ports[n / 2]) }
  }

  expect ports == [105, 100, 102, 107, 100, 106, 105, 103, 101, 102, 100, 107]
}
