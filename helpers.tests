// What the tests of several modules share.
import addr { Addr, Endpoint }

pub fn ip(text: Str) -> Addr { addr.parse(text) else panic("not an address") }

pub fn at(text: Str) -> Endpoint { addr.parse_endpoint(text) else panic("not an endpoint") }

pub fn endpoint(address: u32, port: u16) -> Endpoint { Endpoint { address: :v4(address), port } }
