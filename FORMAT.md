# The payload's format
Every number is an unsigned LEB128 varint: seven bits in each byte, lowest first, with the top bit set if another byte follows. A flight's number is its position in its list, from 0. Every price is from 0 to 2^53 − 1 cents.

| Part | What it holds |
|-|-|
| Version | The byte 1 |
| Outbound flights | A count, and then each description as a size and that many bytes of UTF-8. They are in ascending order of their bytes, with no repeats |
| Return flights | The same |
| Leftovers | For each outbound flight in turn: a count, and then each offer as a return flight's number and a price |

Nothing may follow. There's no checksum.
