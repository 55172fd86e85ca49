// Keeps the mappings and the conversations in step, so that a port is held for just as long as a
// conversation or a forward uses it. It keeps the counts of ports' clients in step too, and those
// of hosts if they have a limit. Each job has its own file in tables/.

part tables/starting, tables/recording, tables/expiry, tables/forwarding
part tables/terms, proofs/tables

import ./behavior { History, Phase, Side, Timeouts }
import ./conversations { Activity, Conversations, Id, Key, Starter }
import ./copies { CopyFilter }
import ./forwards { BadForward, ClientLimit, Forwards, NotForwarded, can_be_server }
import ./keeping { Keeping, Rest, end_of_rest }
import ./mappings { Holder, Mappings, Owner, Port, max_port }
import ./packet { Endpoint, Packet, Protocol, Segment }
import ./quotas { HostLimit, Quotas }
import ./refusal { Refusal }

pub type Tables {
  pub readonly mappings: Mappings,
  pub readonly conversations: Conversations,
  quotas: Quotas?,  // Nothing is counted if there's no limit.
  pub readonly keeping: Keeping,
  forwards: Forwards,
}
  // So a port that's free has no conversation left from its last owner.
  claim every port: u16 {
    @mappings.users_of(port) == @conversations.count_on(port) + Int(@client_limit(port) is not none)
  }
  claim every port: u16 {
    if @client_limit(port) is not none {
      port >= 1 and @mappings.holder_of(port) is some(server) and can_be_server(server)
    }
  }
  claim every key: Key {
    if @conversations.get(key) is not none {
      @mappings.owner_of(key.public_port, key.protocol) is not none
    }
  }
  claim every port: u16 { @forwards.count_of(port) == @clients_of(port) }
  // The quotas' counts are the true ones, and none is over the limit.
  claim if @quotas is some(quotas) {
    quotas.max_hosts() == max_port and every host: u32 {
      quotas.charged_to(host) == @count_against(host) and @count_against(host) <= quotas.limit
    }
  }
  claim every method { @has_limits_of(old self) }
  claim every method except [remove_forward, expire, expire_one] {
    identical(@keeping, old @keeping)
  }

pub fn Tables.new(
  take mappings: Mappings,
  take conversations: Conversations,
  take quotas: Quotas?,
  keeps_ports: Bool,
) -> Tables {
  proved require conversations.ids.is_empty() and every port: u16 { mappings.users_of(port) == 0 }
  proved require if quotas is some(given) {
    given.max_hosts() == max_port and every host: u32 { given.charged_to(host) == 0 }
  }

  claim every port: u16 { result.client_limit(port) is none }
  claim every port: u16 { (result.rest_of(port)?.until else 0s) == 0s }

  keeping = Keeping.new(keeps_ports)
  Tables { mappings, conversations, quotas, keeping, forwards: Forwards.new() }
}

// Returns a conversation and its public port.
pub inline fn Tables.conversation_of(self, owner: Owner, peer: Endpoint) -> (u16, Id)? {
  claim (result is not none) == @has_conversation(owner, peer)
  claim if result is some((port, id)) {
    @mappings.is_owned_by(port, owner)
      and @conversations.ids.get(Key.new(owner.protocol, port, peer)) == id
  }

  port = try @mappings.port_of(owner)
  (port, try @conversations.find(Key.new(owner.protocol, port, peer)))
}
