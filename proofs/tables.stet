// The lemmas that the tables' claims need.

part of tables

// The two halves of a looped conversation stay alike, since each sees every packet.
proof fn same_packet_keeps_mirror(
  senders: Activity,
  receivers: Activity,
  protocol: Protocol,
  segment: Segment,
  now: Duration,
) {
  spec sent = senders.after_packet(protocol, :inside, segment, now)
  spec received = receivers.after_packet(protocol, :outside, segment, now)
  claim if receivers.history.mirrors(senders.history) and receivers.filter.mirrors(senders.filter) {
    received.phase == sent.phase
      and received.history.mirrors(sent.history)
      and received.filter.mirrors(sent.filter)
  }
}

// The rest keep the count of each host and port equal to the conversations that count against it.
// They take the tables one by one, since they're used while those are out of step.

// One of the ports that a host's endpoints hold
spec fn port_on(mappings: Mappings, host: u32) -> Int? {
  opaque

  claim every port: u16 {
    if mappings.holder_of(port)?.endpoint.address == host { result is not none }
  }

  claim if result is some(port) {
    1 <= port <= max_port and mappings.holder_of(u16(port))?.endpoint.address == host
  }

  range_list(0, max_port + 1)
    .find_where(port => mappings.holder_of(u16.wrap(port))?.endpoint.address == host)
}

// With a slot for each port that there is, hosts that all hold one can't run out of slots.
proof fn port_holders_fit(quotas: Quotas, mappings: Mappings, newcomer: u32) {
  require quotas.max_hosts() == max_port
  require port_on(mappings, newcomer) is not none
  require every host: u32 {
    if quotas.charged_to(host) > 0 { port_on(mappings, host) is not none }
  }

  claim quotas.has_slot_for(newcomer)

  if not quotas.hosts.has(newcomer) {
    pigeonhole_in_range(
      quotas.hosts.with_entry(newcomer, 0).keys(),
      host => port_on(mappings, host) else 0,
      1,
      max_port + 1,
    )
  }
}

proof fn starters_hold_ports(before: Tables, mappings: Mappings) {
  require every port: u16 {
    before.mappings.holder_of(port) is none
      or mappings.holder_of(port) == before.mappings.holder_of(port)
  }

  claim every host: u32 {
    if before.count_against(host) > 0 { port_on(mappings, host) is not none }
  } by {
    unfold count_in(before.mappings, before.conversations, :host(host))
  }
}

// A port that has no conversations can change hands without changing any count.
proof fn idle_ports_count_for_nothing(before: Tables, mappings: Mappings) {
  spec conversations = before.conversations

  require every key: Key {
    account_in(mappings, conversations, key) == account_in(before.mappings, conversations, key)
  }

  claim every account: Account {
    count_in(mappings, conversations, account) == count_in(before.mappings, conversations, account)
  }
}

// If only one conversation has come, gone or changed, only its account's count can differ.
proof fn recount(before: Tables, mappings: Mappings, conversations: Conversations, key: Key) {
  spec was = account_in(before.mappings, before.conversations, key)
  spec now = account_in(mappings, conversations, key)

  require every other: Key {
    other == key
      or account_in(mappings, conversations, other)
        == account_in(before.mappings, before.conversations, other)
  }

  require (identical(conversations.ids, before.conversations.ids) and now == was)
    or (before.conversations.ids.has(key)
      and identical(conversations.ids, before.conversations.ids.without(key)))
    or (not before.conversations.ids.has(key)
      and conversations.ids.get(key) is some(id)
      and identical(conversations.ids, before.conversations.ids.with_entry(key, id)))

  claim every account: Account {
    count_in(mappings, conversations, account)
      == count_in(before.mappings, before.conversations, account)
        + Int(now == account)
        - Int(was == account)
  } by {
    spec kept = if before.conversations.ids.has(key) {
      conversations.ids
    } else {
      before.conversations.ids
    }

    count_same(
      kept.keys(),
      other => account_in(before.mappings, before.conversations, other) == account,
      other => account_in(mappings, conversations, other) == account,
    )
    if not kept.has(key) and conversations.ids.get(key) is some(id) {
      count_with_key(kept, key, id, other => account_in(mappings, conversations, other) == account)
    } else if not kept.has(key) and before.conversations.ids.has(key) {
      count_without_key(
        before.conversations.ids,
        key,
        other => account_in(before.mappings, before.conversations, other) == account,
      )
    }
  }
}

proof fn count_with_key(ids: SpecMap<Key, Id>, key: Key, id: Id, counts: fn(Key) -> Bool) {
  require not ids.has(key)
  claim ids.with_entry(key, id).keys().count(counts) == ids.keys().count(counts) + Int(counts(key))

  prove ids.with_entry(key, id).keys() == ids.keys() + [key]
}

proof fn count_without_key(ids: SpecMap<Key, Id>, key: Key, counts: fn(Key) -> Bool) {
  require ids.has(key)
  claim ids.without(key).keys().count(counts) == ids.keys().count(counts) - Int(counts(key))

  spec keys = ids.keys()
  spec at = map_index(ids.entry_list(), key)
  spec last = keys.size - 1
  prove 0 <= at <= last and keys[at] == key

  // The last key moves into the gap.
  spec moved = keys.with_item_at(at, keys[last])
  prove ids.without(key).keys().size == last
  prove every i in 0..last { ids.without(key).keys()[i] == moved[i] }
  prove ids.without(key).keys() == moved[..last]
}
