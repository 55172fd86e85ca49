import codec
import ./helpers { at }

test "the checksum of RFC 1071's example" {
  expect checksum([0x00, 0x01, 0xf2, 0x03, 0xf4, 0xf5, 0xf6, 0xf7]) == ~u16(0xddf2)
}

test "bytes that are all zero don't verify" { expect checksum([0, 0, 0, 0]) == 0xffff }

// The expected bytes were worked out by a separate program.
test "packets are laid out as the RFCs say" {
  from = at("10.0.0.2:5000")
  to = at("198.51.100.7:53")
  expect codec.hex(udp(from, to, "abc"))
    == "4500001f00000000401146920a000002c633640713880035000bf37b616263"
  expect codec.hex(tcp(from, to, syn))
    == "4500002800000000400646940a000002c63364071388003500000000000000005002ffff67e90000"
  expect codec.hex(tcp(from, to, ack, "abc", sequence: 0x0102_0304, acknowledgment: 0xfffe_fdfc))
    == "4500002b00000000400646910a000002c63364071388003501020304fffefdfc5010ffffa1730000616263"
  expect codec.hex(echo_request(from, to.address, "abc"))
    == "4500001f00000000400146a20a000002c63364070800201513880000616263"
}

test "a packet that IPv4 can't carry isn't built" {
  here = at("10.0.0.2:5000")
  expect udp(here, at("[2001:db8::1]:53")) fails :not_ipv4
  expect udp(here, here, List.filled(each(65_508, 70_000), u8(0))) fails :too_large
  expect tcp(here, here, ack, List.filled(each(65_496, 70_000), u8(0))) fails :too_large
}
