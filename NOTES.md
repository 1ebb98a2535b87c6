# Notes

## Open questions about the spec
- **Does Python need `Garbled` for half of a surrogate pair?** Stet's Python binding refuses that before `encode` runs, with an `InvalidArgument` that names the offer and its field. It does so even if an earlier offer has a real U+FFFD. We leave that, since the alternative is to take descriptions as `HostText`, which would change how Stet callers make an `Offer`.
- **Can one pairing have several prices,** such as a basic and a flexible fare? The spec doesn't say. We take an offer to be an outbound flight, a return and a price, so each price is an offer of its own and all are kept. Offers that agree in all three are one offer.
- **What is in a flight's description?** We take any text, and never look inside it. Two flights are the same only if their descriptions match byte for byte.
- **Should a payload have a checksum?** We have none, and leave that to the transport. In one payload of 900 offers, 23% of the one-bit changes were accepted and gave wrong offers. A checksum would cost about 4 bytes and a new format version.
- **Should `max_bytes` have a default?** We have none, as Stet's decoders don't, since any number would refuse some real search. So rule 6 needs the caller to pass one.
- **Will a search ever have far more than thousands of offers?** We suppose not, and never give up on finding groups, so README.md's slowest searches take minutes at a million. A limit on that work would make their payloads larger.

## Rules that must always hold
1. If `encode` gives me a payload, every offer that I put in comes back, priced to the cent, and with each description as I wrote it, from JavaScript too.
2. A pairing that wasn't offered never appears, and nor does a price that wasn't.
3. No offer appears twice.
4. A group is formed only when it takes fewer bytes than listing its offers.
5. I can list the returns for one outbound flight without expanding the rest, and I get just that flight's offers.
6. A damaged payload can't crash the reader. If I pass `max_bytes`, a call's memory and work are bounded by that and the payload's size.
7. A search is refused only for a garbled description, which is one with U+FFFD or half of a surrogate pair, and I'm told the first offer that has one.

## Other rules
- Only `encode` refuses a garbled description. A payload that has U+FFFD in it can be read, and a lookup from JavaScript takes half of a surrogate pair as that character.
- The payload depends only on the set of offers. Their order isn't kept, and repeats change nothing.
- Outbound flights are listed in ascending order of their descriptions' bytes, and so are returns that cost the same. Decoding lists the offers by outbound flight, and then cheapest first.
- All of a payload's prices are in one currency, which it doesn't record.
- A group's corrections count among its bytes. "Listing its offers" means as this format's leftovers, with the descriptions already shared. A tie is listed.
- `max_bytes` counts each offer that's decoded or looked up as its two descriptions and 56 bytes. Decoding also needs it to allow 56 bytes for each offer that's stored, which only matters if another writer stored repeats.
