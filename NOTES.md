# Notes

## Open questions
SPEC.md is a brief, so these were decided without the owner.
- **Should fragments be translated?** They're refused, as only the first one has ports. A caller that expects them has to reassemble them first.
- **May an outside stranger use a mapped port?** No. Only the address and port that the inside endpoint wrote to can answer it. Inside hosts can reach any mapped port, so that looping back needs no setup.
- **Do TCP, UDP and ping each get their own ports?** No. They share one range, so "the same public port" means the same number, whatever the protocol.
- **Should one host be kept from filling the table?** SPEC.md gives no quota, so there's none.

## Rules that must always hold
1. Two inside endpoints never hold the same public port at once.
2. A reply, or an error about a packet, reaches only the host that owns its mapping.
3. A patched checksum always verifies if the original did.
4. A full table refuses new conversations without breaking existing ones.
5. A conversation lasts until it has been quiet for as long as its behavior allows, and no longer.
6. No packet can crash the gateway, and one that's refused is left as it came.
