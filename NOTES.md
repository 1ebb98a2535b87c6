# Notes

## Open questions about the spec
None.

## Rules that must always hold
1. If `encode` gives me a payload, every offer that I put in comes back, in its own fare, priced to the cent, and with each description and fare name as I wrote it, from JavaScript too.
2. A pairing that wasn't offered never appears, and nor does a price that wasn't. A pairing never appears in a fare that it wasn't offered in.
3. No offer appears twice.
4. A group is formed only when it takes fewer bytes than listing its offers.
5. I can list the returns for one outbound flight without expanding the rest, and I get just that flight's offers.
6. A damaged payload can't crash the reader. If I pass `max_bytes`, a call's memory and work are bounded by that and the payload's size.
7. A search is refused only for a garbled description or fare name, which is one with U+FFFD or half of a surrogate pair. I'm told the first offer that has one, and its outbound, else its return, else its fare.
8. Each "from" price on the first screen is a real offer, nothing for that flight and fare is cheaper, and no flight and fare that was offered is missing. That agrees with decoding on any payload that opens, whoever wrote it.
9. The first screen expands no group. Its work grows with the payload's size and the answer's, and not with the number of offers.
10. A default fare name changes no flight and no price, and no name but the empty one. If I give one, the rules above hold with it in place of the empty name.
11. The fare names, the lookups and the first screen of an opened payload agree with its decoding, whatever its default.

## Other rules
- Several prices for one pairing in one fare are separate offers. Offers are one only if they agree in both flights, fare and price.
- A description or a fare name is opaque text, compared byte for byte, apart from rule 7. Each is stored once.
- An offer whose fare is left out has the empty name, which is a fare like any other. There's no limit on the number of names.
- Where a caller's binding refuses half of a surrogate pair before the package sees it, that error will do for rule 7. Python's does, with an `InvalidArgument`.
- The offers in a payload from before fares had names have the empty name. A search with no names takes no more room than it did then, and is about as fast.
- An ordinary search with a few named fares takes about the room that it takes unnamed, and at most about twice as long to encode.
- There's no checksum. That's left to the transport.
- `max_bytes` has no default, so rule 6 needs the caller to pass one. README.md's browser example does, since that's what people copy.
- A search has thousands or tens of thousands of offers, so the work of finding groups has no limit.
- A later version may write other bytes, so long as old payloads still open and the same offers take no more room.
- Only `encode` refuses garbled text. A payload that has U+FFFD in it can be read, and a lookup or a default fare name from JavaScript takes half of a surrogate pair as that character.
- The payload depends only on the set of offers. Their order isn't kept, and repeats change nothing.
- Descriptions and fare names ascend by their bytes. Decoding lists the offers by outbound flight, then cheapest first, then by return, and then by fare name. A lookup has the same order.
- The first screen is cheapest first, then by outbound flight, and then by fare name. Of a flight's equally cheap offers in a fare, it has the one whose return comes first.
- A lookup or a first screen that's limited to the empty name gives only that fare, and one that's limited to a name that isn't there gives nothing.
- Reading is about as fast with a default fare name as without.
- All of a payload's prices are in one currency, which it doesn't record.
- A group's corrections count among its bytes. "Listing its offers" means as this format's leftovers, with the descriptions already shared. A tie is listed.
- `max_bytes` counts each offer that's listed as its two descriptions, its fare name as it's listed and 56 bytes. In a lookup and on the first screen, nothing else counts. Decoding also needs it to allow 56 bytes for each offer that's stored, which only matters if another writer stored repeats, or if a default fare name makes two stored offers the same.
