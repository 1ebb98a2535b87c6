# The payload's format
Every number is an unsigned LEB128 varint: seven bits in each byte, lowest first, with the top bit set if another byte follows. A flight's number is its position in its list, from 0. Every price is from 0 to 2^53 − 1 cents.

| Part | What it holds |
|-|-|
| Version | The byte 1 |
| Outbound flights | A count, and then each description as a size and that many bytes of UTF-8. They are in ascending order of their bytes, with no repeats |
| Return flights | The same |
| Groups | Any number of groups, and then a 0 |
| Leftovers | For each outbound flight in turn: a count, and then each offer as a return flight's number and a price |

Nothing may follow. There's no checksum. src/format.stet says all this again for the proofs, so change the two together.

## A group
A group is its outbound side, its return side and its corrections. It stands for every pairing of the two sides, priced at the sum of their parts. Each side has:
- a count, which isn't 0
- the lowest of its parts
- for each flight, in ascending order: how many flight numbers are skipped before it, and how far its part is above the lowest

The corrections are a count, and then for each: how many pairings are skipped before it, and its price less the sum of its parts. Pairings are counted through all the returns of the first outbound flight, then of the second, and so on. The differences 0, −1, 1, −2… are written as 0, 1, 2, 3… (zigzag encoding).

Every sum has to be a price, both before and after its correction. A reader lists an offer once, even if a payload stores it twice.
