# Notes

## Open questions about the spec
- **Does Python need `Garbled` for half of a surrogate pair?** Stet's Python binding refuses that before `encode` runs, with an `InvalidArgument` that names the offer and its field. It does so even if an earlier offer has a real U+FFFD. We leave that, since the alternative is to take descriptions as `HostText`, which would change how Stet callers make an `Offer`.

## Rules that must always hold
1. If `encode` gives me a payload, every offer that I put in comes back, priced to the cent, and with each description as I wrote it, from JavaScript too.
2. A pairing that wasn't offered never appears, and nor does a price that wasn't.
3. No offer appears twice.
4. A group is formed only when it takes fewer bytes than listing its offers.
5. I can list the returns for one outbound flight without expanding the rest, and I get just that flight's offers.
6. A damaged payload can't crash the reader. If I pass `max_bytes`, a call's memory and work are bounded by that and the payload's size.
7. A search is refused only for a garbled description, which is one with U+FFFD or half of a surrogate pair, and I'm told the first offer that has one.

## Other rules
- Several prices for one pairing are separate offers, and offers that agree in everything are one.
- A description is opaque text, compared byte for byte, apart from rule 7.
- There's no checksum. That's left to the transport.
- `max_bytes` has no default, so rule 6 needs the caller to pass one. README.md's browser example does, since that's what people copy.
- A search has thousands or tens of thousands of offers, so the work of finding groups has no limit.
- A later version may write other bytes, so long as old payloads still open and the same offers take no more room.
- Only `encode` refuses a garbled description. A payload that has U+FFFD in it can be read, and a lookup from JavaScript takes half of a surrogate pair as that character.
- The payload depends only on the set of offers. Their order isn't kept, and repeats change nothing.
- Outbound flights are listed in ascending order of their descriptions' bytes, and so are returns that cost the same. Decoding lists the offers by outbound flight, and then cheapest first.
- All of a payload's prices are in one currency, which it doesn't record.
- A group's corrections count among its bytes. "Listing its offers" means as this format's leftovers, with the descriptions already shared. A tie is listed.
- `max_bytes` counts each offer that's decoded or looked up as its two descriptions and 56 bytes. Decoding also needs it to allow 56 bytes for each offer that's stored, which only matters if another writer stored repeats.
