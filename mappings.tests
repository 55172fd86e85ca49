type Small = Int where 0 <= it < 6
type Step = use(Small) | release(Small)

fn numbered(n: Int) -> Owner {
  Owner { protocol: Protocol.all[n % 3], endpoint: Endpoint { address: u32(n / 3), port: 80 } }
}

test "the table agrees with a list that has an item for each use" (steps: List<Step>, seed: u64) {
  var table = Mappings.new(100, 103, Dice.new(seed)), uses = List<(Owner, u16)>()
  for step in steps {
    match step {
      :use(n) => if table.port_of(numbered(n)) is some(port) {
        table.share(port)
        uses.push((numbered(n), port))
      } else if table.free_count > 0 {
        port = table.open(numbered(n))
        expect 100 <= port <= 103 and uses.all(use => use.1 != port)
        uses.push((numbered(n), port))
      }
      :release(n) => if n < uses.size { table.release(uses.remove(n).1) }
    }

    expect table.free_count == 4 - Set.of(uses.map(use => use.1)).size
    for n in 0..6 {
      expect table.port_of(numbered(n)) == uses.first_where(use => use.0 == numbered(n))?.1
      expect table.holder_of(u16(99 + n))
        == uses.first_where(use => use.1 == 99 + n).map(use => Holder.of(use.0))
    }
  }
}

test "every port can be held at once, and then again by others" {
  var table = Mappings.new(1, 0xffff, Dice.new(7))
  for first in [0, 100_000] {
    ports = List.filled_by(0xffff, n => table.open(numbered(first + n)))
    expect table.free_count == 0 and Set.of(ports).size == 0xffff
    for n, port in ports {
      expect table.port_of(numbered(first + n)) == port
      table.release(port)
      expect table.port_of(numbered(first + n)) is none
    }
  }
}

fn first_ports(seed: u64) -> List<u16> {
  var table = Mappings.new(1024, 0xffff, Dice.new(seed))
  List.filled_by(8, n => table.open(numbered(n)))
}

test "the seed decides which ports are picked" {
  expect first_ports(1) == first_ports(1) and first_ports(1) != first_ports(2)
  expect not first_ports(1).is_sorted()
}

test "a holder of TCP and UDP is an owner in each, and not in pings" {
  holder = Holder { protocols: :tcp_and_udp, endpoint: numbered(0).endpoint }
  expect [0, 1, 2, 3].map(n => holder.includes(numbered(n))) == [true, true, false, false]
}
