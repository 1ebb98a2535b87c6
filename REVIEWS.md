# Reviews

## 2027-01-07, at 9937afa
**No bug found.**

### What I tried
- **18,000 generated searches,** in the JavaScript and Wasm builds, against a plain model and a reader written from FORMAT.md. They had ties, repeats, sold-out pairings, odd text, prices from 0 to 2^53 − 1, and sizes on both sides of the fast path's limits. Each offer was stored once, each group saved bytes, and neither shuffling nor the general search changed a payload. Native code, called from Python, agreed on 900 of them, with four threads sharing each catalog.
- **18,000 payloads as another writer might send them,** with overlapping groups, rows that are all corrections, and fares with no offers. Cut short, they were refused. With a byte changed, both builds gave the same answer or refusal.
- **Defaults and limits, on all of those:** a default that's left out, empty, new or already a fare's name, fare filters, and `max_bytes` at the exact limit and one below it.
- **From JavaScript:** bad prices, arguments in the wrong place, a 21 MB description and default, bad UTF-8 in a payload, and changing a payload or an answer after the call. README.md's two examples run as shown.
- **Times,** on some 60 searches of 10,000 to a million offers: wide, tall, all ties, random, and one pairing with 50,000 prices or fares. Decoding with a default, even a long or Japanese one, took up to about 1.5 times as long as without.

### For the owner to decide
NOTES.md or README.md already allows the first four, but each could hurt a user.
1. **A search of 90,000 offers can take over a minute to encode in JavaScript.** Take 300 flights each way, and go through the pairings by outbound flight. Start with x = 1, and for each set x to 48,271x mod (2^31 − 1), and the price to 3,000,000 + (x mod 1,000). That took 79 s in JavaScript, 8 s in Wasm and 6 s natively. Prices that add up, plus one of 500 random surcharges, took 39 s, 4 s and 3 s. NOTES.md sets no limit on this work because a search has only tens of thousands of offers, and these are within that. Do you still want no limit?
2. **Without `max_bytes`, a small payload can end the page.** The 387 kB payload of 400 million offers, in the ticket's case 6, ran node out of a 1 GB heap when decoded. With a limit, it's refused.
3. **One changed bit can give a wrong price, with no warning.** `01 01 01 41 01 01 58 00 01 00 9c 7c` is (A, X, 15900). With `3c` as its last byte, it decodes as 7708 cents.
4. **Decoding can refuse an answer that fits, if the default joins two fares.** (A, X, "", 100) and (A, X, Flex, 100), with the default Flex, list one offer of 62 bytes, but need a `max_bytes` of 112. The ticket doesn't cover such a default. Joining also lets a cheaper unnamed offer become Flex's "from" price. Is that what you want?
5. **From Python, `except TooLarge` doesn't catch going over `max_bytes`.** Stet's binding has its own class of that name, so this package's is `TooLarge_`. README.md doesn't cover Python. Should it?

## 2027-01-08, at 3c97505
**No bug found.** This looked where the review above didn't.

### What I tried
- **The fast path against the general search,** natively, on 450,000 generated searches with many ties, up to 255 flights each way and 16 prices for a pairing. No payload differed.
- **Earlier versions,** built from 9cad715 and a947cf8. On 3,000 unnamed searches they wrote today's bytes, and today's browser builds decoded those as the first version did. Both versions refused a payload with names. I ran that again on what `stet release` makes.
- **Other callers.** From C: 10,000 searches and 200,000 copies of their payloads, most of them damaged, with each description and payload ending at an unreadable page. Valgrind found no bad access or leak in 300 of those searches. From Go and Rust: eight threads on one catalog, and in Go, closing it while in use and text that isn't UTF-8. From Stet: README.md's example after `stet add`, the demo and the benchmark, whose sizes match README.md's.
- **A long-lived page:** 4,500 rounds of good and failing calls in Wasm, with no steady growth in memory. In both builds: getters, proxies, transferred buffers, freed catalogs, padded and overflowing varints, limits past 2^32, one flight with 300,000 returns, and descriptions of 17 kB.
- **How good the groups are,** on some 40 shapes of search, such as a minimum stay, only the cheapest offers, up to 80% sold out, and converted prices. Each came back exactly.
- **Named against unnamed,** on the load's 400 searches. At worst, names took 3.3% more room and 1.8 times as long.

### For the owner to decide
1. **`max_bytes` doesn't keep a crafted payload from ending the page.** Opening one can take some 300 times its size, whatever the limit. Write version 2, with the outbound flights "0000" to "9999", the return X, and N fares named from "0000" up. Give each fare all the flights, 16 copies of the group `01 00 00 00 01 00 00 00 00`, and no leftovers. Then call `decode(payload, 1000)`. The memory is in proportion to the payload, as rule 6 allows, and README.md says that it isn't proved. But its only advice for an untrusted payload is to pass `max_bytes`, and these are tiny over HTTP. Should it also say to limit the payload's size once it's decompressed, or should opening have a limit?

   | N | Payload | Gzipped | What happened |
   |-:|-:|-:|-|
   | 100 | 1 MB | 23 kB | `TooLarge`, after node grew to 400 MB with Wasm, or 210 MB with JavaScript |
   | 1,500 | 15 MB | 44 kB | Wasm threw `Aborted`, out of memory, though later calls worked. JavaScript took 2.2 GB to say `TooLarge` |
   | 4,000 | 41 MB | 86 kB | JavaScript ran node out of its 4 GB heap |

2. **Names cost more than NOTES.md suggests when each pairing is sold in just one fare.** Take "out 00" to "out 99" and "back 00" to "back 99", padded with dots to 30 bytes, where i with j costs 30,000 + 100i + 37j in Standard. Start with x = 1, and for each pairing, by outbound flight, set x to 48,271x mod (2^31 − 1). If K divides x, that pairing is in Sale instead, for 2,000 less. NOTES.md promises an ordinary search about the same room, and at most about twice the time. I didn't count this as a bug, since that rule's ticket has each pairing sold in several fares. If a supplier that sends only each pairing's cheapest fare is ordinary too, it is one. Is it?

   | K | Bytes, unnamed | Bytes, named | Named, with 280-byte descriptions | Native time to encode |
   |-:|-:|-:|-:|-:|
   | 33 | 8,167 | 13,269 | 9% larger | 2.1 times as long |
   | 10 | 10,117 | 18,507 | 14% larger | 3 times as long |
   | 3 | 18,666 | 25,296 | 10% larger | 3.9 times as long |
