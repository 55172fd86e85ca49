// What keeps each host's count equal to the conversations that it has started. These take the
// tables one by one, since they're used while those are out of step.

part of tables

proof fn starters_hold_ports(before: Tables, mappings: Mappings) {
  require every port: u16 {
    before.mappings.holder_of(port) is none
      or mappings.holder_of(port) == before.mappings.holder_of(port)
  }

  claim every host: u32 {
    if before.count_against(host) > 0 { mappings.port_on(host) is not none }
  } by {
    unfold count_in(before.mappings, before.conversations, host)
    count_range(
      before.conversations.ids.keys(),
      key => starter_in(before.mappings, before.conversations, key) == host,
    )
  }
}

// If only one conversation has come, gone or changed, only its starter's count can differ.
proof fn recount(before: Tables, mappings: Mappings, conversations: Conversations, key: Key) {
  spec was = starter_in(before.mappings, before.conversations, key)
  spec now = starter_in(mappings, conversations, key)

  require every other: Key {
    other == key
      or starter_in(mappings, conversations, other)
        == starter_in(before.mappings, before.conversations, other)
  }

  require (identical(conversations.ids, before.conversations.ids) and now == was)
    or (before.conversations.ids.has(key)
      and identical(conversations.ids, before.conversations.ids.without(key)))
    or (not before.conversations.ids.has(key)
      and conversations.ids.get(key) is some(id)
      and identical(conversations.ids, before.conversations.ids.with_entry(key, id)))

  claim every host: u32 {
    count_in(mappings, conversations, host)
      == before.count_against(host) + Int(now == host) - Int(was == host)
  } by {
    spec kept = if before.conversations.ids.has(key) {
      conversations.ids
    } else {
      before.conversations.ids
    }

    count_same(
      kept.keys(),
      other => starter_in(before.mappings, before.conversations, other) == host,
      other => starter_in(mappings, conversations, other) == host,
    )
    if not kept.has(key) and conversations.ids.get(key) is some(id) {
      count_with_key(kept, key, id, other => starter_in(mappings, conversations, other) == host)
    } else if not kept.has(key) and before.conversations.ids.has(key) {
      count_without_key(
        before.conversations.ids,
        key,
        other => starter_in(before.mappings, before.conversations, other) == host,
      )
    }
  }
}

proof fn count_with_key(ids: SpecMap<Key, Id>, key: Key, id: Id, counts: fn(Key) -> Bool) {
  require not ids.has(key)
  claim ids.with_entry(key, id).keys().count(counts) == ids.keys().count(counts) + Int(counts(key))

  prove ids.with_entry(key, id).keys() == ids.keys() + [key]
}

proof fn count_without_key(ids: SpecMap<Key, Id>, key: Key, counts: fn(Key) -> Bool) {
  require ids.has(key)
  claim ids.without(key).keys().count(counts) == ids.keys().count(counts) - Int(counts(key))

  prove is_permutation(ids.without(key).keys() + [key], ids.keys())

  count_join(ids.without(key).keys(), [key], counts)
}
