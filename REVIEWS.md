# Reviews

## 2027-01-07, at 9937afa
**No bug found.**

### What I tried
- **18,000 generated searches,** in the JavaScript and Wasm builds, against a plain model and a reader written from FORMAT.md. They had ties, repeats, sold-out pairings, odd text, prices from 0 to 2^53 − 1, and sizes on both sides of the fast path's limits. Each offer was stored once, each group saved bytes, and neither shuffling nor the general search changed a payload. Native code, called from Python, agreed on 900 of them, with four threads sharing each catalog.
- **18,000 payloads as another writer might send them,** with overlapping groups, rows that are all corrections, and fares with no offers. Cut short, they were refused. With a byte changed, both builds gave the same answer or refusal.
- **Defaults and limits, on all of those:** a default that's left out, empty, new or already a fare's name, fare filters, and `max_bytes` at the exact limit and one below it.
- **From JavaScript:** bad prices, arguments in the wrong place, a 21 MB description and default, bad UTF-8 in a payload, and changing a payload or an answer after the call. README.md's two examples run as shown.
- **Times,** on some 60 searches of 10,000 to a million offers: wide, tall, all ties, random, and one pairing with 50,000 prices or fares. Decoding with a default, even a long or Japanese one, took up to about 1.5 times as long as without.

### For the owner to decide
NOTES.md or README.md already allows the first four, but each could hurt a user.
1. **A search of 90,000 offers can take over a minute to encode in JavaScript.** Take 300 flights each way, and go through the pairings by outbound flight. Start with x = 1, and for each set x to 48,271x mod (2^31 − 1), and the price to 3,000,000 + (x mod 1,000). That took 79 s in JavaScript, 8 s in Wasm and 6 s natively. Prices that add up, plus one of 500 random surcharges, took 39 s, 4 s and 3 s. NOTES.md sets no limit on this work because a search has only tens of thousands of offers, and these are within that. Do you still want no limit?
2. **Without `max_bytes`, a small payload can end the page.** The 387 kB payload of 400 million offers, in the ticket's case 6, ran node out of a 1 GB heap when decoded. With a limit, it's refused.
3. **One changed bit can give a wrong price, with no warning.** `01 01 01 41 01 01 58 00 01 00 9c 7c` is (A, X, 15900). With `3c` as its last byte, it decodes as 7708 cents.
4. **Decoding can refuse an answer that fits, if the default joins two fares.** (A, X, "", 100) and (A, X, Flex, 100), with the default Flex, list one offer of 62 bytes, but need a `max_bytes` of 112. The ticket doesn't cover such a default. Joining also lets a cheaper unnamed offer become Flex's "from" price. Is that what you want?
5. **From Python, `except TooLarge` doesn't catch going over `max_bytes`.** Stet's binding has its own class of that name, so this package's is `TooLarge_`. README.md doesn't cover Python. Should it?
