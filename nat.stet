// An address translating gateway, which lets many hosts share one public IPv4 address.

pub module
