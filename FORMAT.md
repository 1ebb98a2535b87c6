# The payload's format
Every number is an unsigned LEB128 varint: seven bits in each byte, lowest first, with the top bit set if another byte follows. A flight's number is its position in its list, from 0. Every price is from 0 to 2^53 − 1 cents.

| Part | What it holds |
|-|-|
| Version | The byte 2 |
| Outbound flights | A count, and then each description as a size and that many bytes of UTF-8. They are in ascending order of their bytes, with no repeats |
| Return flights | The same |
| Fares | A count, and then a section for each. They are in ascending order of their names' bytes, with no repeats |

Nothing may follow. There's no checksum. src/format.stet says all this again for the proofs, so change the two together.

## A fare's section
| Part | What it holds |
|-|-|
| Name | A size, and that many bytes of UTF-8 |
| Outbound flights | Which of the payload's it has: how many from the start of the list, then a count of the others, and then each one's number. They are in ascending order, with no repeats |
| Return flights | The same |
| Groups | Any number of groups, and then a 0 |
| Leftovers | For each of its outbound flights in turn: a count, and then each offer as a return flight's number and a price |

In the groups and leftovers, a flight's number is its position among the section's flights. A section may have no offers, and then a reader doesn't list its name.

## Version 1
This is written for a search with no names, as it was before fares had any. It begins with the byte 1, and has just groups and leftovers in place of the fares. They're those of one section, which has the empty name and all of the flights.

## A group
A group is its outbound side, its return side and its corrections. It stands for every pairing of the two sides, priced at the sum of their parts. Each side has:
- a count, which isn't 0
- the lowest of its parts
- for each flight, in ascending order: how many flight numbers are skipped before it, and how far its part is above the lowest

The corrections are a count, and then for each: how many pairings are skipped before it, and its price less the sum of its parts. Pairings are counted through all the returns of the first outbound flight, then of the second, and so on. The differences 0, −1, 1, −2… are written as 0, 1, 2, 3… (zigzag encoding).

Every sum has to be a price, both before and after its correction. A reader lists an offer once, even if a payload stores it twice.
