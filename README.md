# nat
An address translating gateway, which lets many simulated hosts share one public IPv4 address.
