// Takes note of a packet in the conversation that it belongs to.

part of tables

// Anyone can send an error, so one neither prolongs a conversation nor ends it (RFC 5508).
pub inline fn Tables.record(edit self, id: Id, packet: Packet, from: Side, now: Duration) {
  spec key = (old @conversations).key_of(id)
  proved require @conversations.ids.get(key) == id and @conversations.has_nothing_after(now)
  claim identical(@mappings, old @mappings)
    and identical(@conversations.ids, old @conversations.ids)
  claim every other: Key { other == key or @get(other) == (old self).get(other) }
  claim (old self).get(key) is some(before) and @get(key) == before.after(packet, from, now)
  claim @has_charged(old self, none)

  if packet.is_error() { return }
  @conversations.record(id, packet.headers.message.protocol(), from, packet.segment, now)
  proof recount(old self, @mappings, @conversations, key)
}

// Records a packet as it leaves one inside host, and as it reaches the other.
pub inline fn Tables.record_looped(edit self, key: Key, id: Id, packet: Packet, now: Duration) {
  spec twin = twin_of(key)
  proved require @conversations.ids.get(key) == id and @conversations.has_nothing_after(now)
  proved require @has_twins(key.peer_address)
  claim @has_twins(key.peer_address) and identical(@mappings, old @mappings)
  claim @has_charged(old self, none)
  claim every other: Key {
    other == key or other == twin or @get(other) == (old self).get(other)
  }

  claim (old self).get(key) is some(senders)
    and (old self).get(twin) is some(receivers)
    and if key == twin {
      @get(key) == senders.after(packet, :inside, now).after(packet, :outside, now)
    } else {
      @get(key) == senders.after(packet, :inside, now)
        and @get(twin) == receivers.after(packet, :outside, now)
    }

  prove @get(key) is not none and @get(twin) is not none
  receivers_id = @conversations.find(Key {
    ..key,
    peer_port: key.public_port,
    public_port: key.peer_port,
  }) else panic("a looped conversation is in the table for both of its hosts")

  proof if (old self).get(key) is some(senders) and (old self).get(twin) is some(receivers) {
    same_packet_keeps_mirror(
      senders.activity,
      receivers.activity,
      packet.headers.message.protocol(),
      packet.segment,
      now,
    )
  }

  @record(id, packet, :inside, now)
  @record(receivers_id, packet, :outside, now)
}
