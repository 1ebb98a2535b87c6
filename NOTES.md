# Notes

## Open questions about the spec
- **Can one pairing have several prices,** such as a basic and a flexible fare? The spec doesn't say. We take an offer to be an outbound flight, a return and a price, so each price is an offer of its own and all are kept. Offers that agree in all three are one offer.
- **What is in a flight's description?** We take any text, and never look inside it. Two flights are the same only if their descriptions match byte for byte.
- **Should a description with U+FFFD be refused?** JavaScript's half of a surrogate pair reaches us as that character, so two flights that differ only in such a half are merged, which breaks rules 1 and 2 for that caller. We accept it, since we can't tell it from a real U+FFFD, and refusing would lose a whole search for one garbled name. The exact alternative is to take descriptions as `HostText`, which Stet callers would see as bytes.
- **Should a payload have a checksum?** We have none, and leave that to the transport. In one payload of 900 offers, 23% of the one-bit changes were accepted and gave wrong offers. A checksum would cost about 4 bytes and a new format version.
- **Should `max_bytes` have a default?** We have none, as Stet's decoders don't, since any number would refuse some real search. So rule 6 needs the caller to pass one.
- **Will a search ever have far more than thousands of offers?** We suppose not, and never give up on finding groups, so README.md's slowest searches take minutes at a million. A limit on that work would make their payloads larger.

## Rules that must always hold
1. Every offer that I put in comes back, priced to the cent.
2. A pairing that wasn't offered never appears, and nor does a price that wasn't.
3. No offer appears twice.
4. A group is formed only when it takes fewer bytes than listing its offers.
5. I can list the returns for one outbound flight without expanding the rest, and I get just that flight's offers.
6. A damaged payload can't crash the reader. If I pass `max_bytes`, a call's memory and work are bounded by that and the payload's size.

## Other rules
- The payload depends only on the set of offers. Their order isn't kept, and repeats change nothing.
- Outbound flights are listed in ascending order of their descriptions' bytes, and so are returns that cost the same. Decoding lists the offers by outbound flight, and then cheapest first.
- All of a payload's prices are in one currency, which it doesn't record.
- A group's corrections count among its bytes. "Listing its offers" means as this format's leftovers, with the descriptions already shared. A tie is listed.
- `max_bytes` counts each offer that's decoded or looked up as its two descriptions and 56 bytes. Decoding also needs it to allow 56 bytes for each offer that's stored, which only matters if another writer stored repeats.
