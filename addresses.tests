import ./helpers { ip, net }

// The gateway's claims take this function's word for which addresses are outside.
fn place_of(address: Str) -> Place {
  addresses = Addresses.new(ip("203.0.113.1"), net("192.168.4.0/22"))
  addresses.place_of(ip(address).bytes().load_be32(0))
}

test place_of {
  "192.168.3.255"   => :outside
  "192.168.4.0"     => :nowhere
  "192.168.4.1"     => :inside
  "192.168.7.254"   => :inside
  "192.168.7.255"   => :nowhere
  "192.168.8.0"     => :outside

  "203.0.113.0"     => :outside
  "203.0.113.1"     => :gateway
  "203.0.113.2"     => :outside

  "0.0.0.0"         => :nowhere
  "0.255.255.255"   => :nowhere
  "1.0.0.0"         => :outside
  "126.255.255.255" => :outside
  "127.0.0.0"       => :nowhere
  "127.255.255.255" => :nowhere
  "128.0.0.0"       => :outside
  "223.255.255.255" => :outside
  "224.0.0.0"       => :nowhere
  "240.0.0.0"       => :nowhere
  "255.255.255.255" => :nowhere
}

test "every bit of the network's prefix counts, and so does every bit of the public address" {
  public: u32 = 0x2233_7101
  inside = net("10.16.0.0/{each(12, 24, 32)}")
  addresses = Addresses.new(:v4(public), inside)
  for bit in 0..32 {
    neighbor = 0x0a10_0000 ^ (u32(1) << bit)
    expect (addresses.place_of(neighbor) is :inside) == inside.contains(:v4(neighbor))
    expect addresses.place_of(public ^ (u32(1) << bit)) is :outside
  }
}
