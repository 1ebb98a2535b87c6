# Notes

## Open questions about the spec
- **Can one pairing have several prices,** such as a basic and a flexible fare? The spec doesn't say. We take an offer to be an outbound flight, a return and a price, so each price is an offer of its own and all are kept. Offers that agree in all three are one offer.
- **What is in a flight's description?** We take any text, and never look inside it. Two flights are the same only if their descriptions match byte for byte.

## Rules that must always hold
1. Every offer that I put in comes back, priced to the cent.
2. A pairing that wasn't offered never appears, and nor does a price that wasn't.
3. No offer appears twice.
4. A group is formed only when it takes fewer bytes than listing its offers.
5. I can list the returns for one outbound flight without expanding the rest, and I get just that flight's offers.
6. A damaged payload can't crash the reader.

## Other rules
- The payload depends only on the set of offers. Their order isn't kept, and repeats change nothing.
- Outbound flights are listed in ascending order of their descriptions' bytes, and so are returns that cost the same. Decoding lists the offers by outbound flight, and then cheapest first.
- All of a payload's prices are in one currency, which it doesn't record.
- A group's corrections count among its bytes. "Listing its offers" means as this format's leftovers, with the descriptions already shared. A tie is listed.
- `max_bytes` counts each decoded offer as its two descriptions and 56 bytes. Decoding also needs it to allow 56 bytes for each offer that's stored, which only matters if another writer stored repeats.
