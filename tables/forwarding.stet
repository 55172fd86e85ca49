// Adds and removes forwards. A forward is one of its port's users, as a conversation is.

part of tables

// Returns none unless the port is forwarded.
pub inline fn Tables.client_limit(self, port: u16) -> ClientLimit? { @forwards.limit_of(port) }

pub fn Tables.client_count(self, port: u16) -> Size {
  claim result == @clients_of(port)

  @forwards.count_of(port)
}

// Forwards a port, or sets the limit of the forward that it has.
pub fn Tables.add_forward(edit self, port: Port, server: Holder, limit: ClientLimit)
    fails BadForward {
  proved require can_be_server(server)
  claim if (old @mappings).holder_of(port) is some(holder) {
    if holder == server { succeeds } else { fails :port_taken }
  } else if (old @mappings).overlaps(server) {
    fails :server_has_port
  } else {
    succeeds
  }

  claim if fails { identical(self, old self) }
  claim if succeeds {
    @client_limit(port) == limit and @mappings.holder_of(port) == server
  }

  claim @differs_only_in_forward(old self, port)

  if @mappings.holder_of(port) is some(holder) {
    if holder != server { fail :port_taken }
    if @client_limit(port) is none { @mappings.share(port) }
  } else {
    if @mappings.has_port_for(server) { fail :server_has_port }
    @mappings.open_at(port, server)
  }

  @forwards.set_limit(port, limit)
  proof idle_ports_count_for_nothing(old self, @mappings)
}

// The server keeps the port if it has any conversations.
pub fn Tables.remove_forward(edit self, port: u16, now: Duration) fails NotForwarded {
  claim fails == ((old self).client_limit(port) is none)
  claim if fails { identical(self, old self) }
  claim @client_limit(port) is none and @differs_only_in_forward(old self, port)
  claim @mappings.holder_of(port)
    == if @conversations.count_on(port) > 0 { (old @mappings).holder_of(port) } else { none }
  claim if succeeds and (old @mappings).holder_of(port) is some(server) {
    @rest_of(port) == (old self).rest_of(port)
      .map(rest => Rest { host: server.endpoint.address, until: max(rest.until, end_of_rest(now)) })
  }

  claim terminates

  if @client_limit(port) is none { fail NotForwarded { public_port: port } }
  @forwards.set_limit(port, none)
  _ = @keeping.release_port(edit @mappings, port, now)
  proof idle_ports_count_for_nothing(old self, @mappings)
}
