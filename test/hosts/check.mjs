// Takes the paths of two builds' index.js: the package's, and that of encoders.stet.
import assert from "node:assert/strict";
import { pathToFileURL } from "node:url";

const { Catalog, Damaged, Garbled, InvalidArgument, TooLarge, decode, encode } = await import(
  pathToFileURL(process.argv[2])
);
const { fastEncode, generalEncode, ordinarySearches } = await import(
  pathToFileURL(process.argv[3])
);

const line = (one) => `${one.outbound}|${one.inbound}|${one.cents}|${one.fare ?? ""}`;

// The plain version. Decoding lists a flight's cheapest offer in a fare before its others.
function plainFirstScreen(decoded) {
  const lowest = new Map(
    decoded.toReversed().map((one) => [JSON.stringify([one.outbound, one.fare]), one]),
  );
  const byBytes = (a, b) => Buffer.compare(Buffer.from(a), Buffer.from(b));
  return [...lowest.values()].sort(
    (a, b) => a.cents - b.cents || byBytes(a.outbound, b.outbound) || byBytes(a.fare, b.fare),
  );
}

// Encodes offers, and checks that they come back, both all at once and a flight at a time.
function checkedPayload(offers) {
  const payload = encode(offers);
  const expected = [...new Set(offers.map(line))].sort();
  assert.deepEqual(decode(payload).map(line).sort(), expected);

  const catalog = new Catalog(payload);
  const listed = catalog.outboundFlights().flatMap((outbound) =>
    catalog.returnsFor(outbound).map((one) => ({ ...one, outbound, inbound: one.flight })),
  );
  assert.deepEqual(listed.map(line).sort(), expected);
  assert.deepEqual(catalog.returnsFor("no such flight"), []);
  assert.deepEqual(catalog.firstScreen(), plainFirstScreen(catalog.offers()));
  catalog.free();
  return payload;
}

// About 5,000 offers, with some missing and some discounted.
const ordinary = [];
for (let there = 0; there < 70; there++) {
  for (let back = 0; back < 70; back++) {
    if ((there * 70 + back) % 211 === 0) continue;
    const discount = (there * 70 + back) % 47 === 0 ? 100 + back : 0;
    const cents = 30_000 + there * there + 91 * back - discount;
    ordinary.push({ outbound: `out ${there}`, inbound: `back ${back}`, cents });
  }
}

for (const offers of [ordinary, ...ordinarySearches()]) {
  const payload = checkedPayload(offers);
  assert.deepEqual(fastEncode(offers), payload, "the fast path takes an ordinary search");
  assert.deepEqual(generalEncode(offers), payload, "the general search has the same payload");
}

// The highest price is too much for the fast path.
const offers = [{ outbound: "Zürich ✈", inbound: "", cents: Number.MAX_SAFE_INTEGER }, ...ordinary];
assert.equal(fastEncode(offers), null);
const payload = checkedPayload(offers);
assert.ok(payload.length < offers.length, `${payload.length} bytes is under one for each offer`);

assert.throws(() => new Catalog(payload.slice(0, -1)), Damaged);
assert.throws(() => decode(payload, 1_000), TooLarge);
for (const cents of [-1, 199.99]) {
  assert.throws(() => encode([{ outbound: "a", inbound: "b", cents }]), InvalidArgument);
}

// One pairing at 50,000 prices, whose return has a description of 100 kB. The payload takes 283 kB,
// but JavaScript would get a copy of the description for each price.
const varint = (n) => (n < 128 ? [n] : [(n % 128) + 128, ...varint(n >> 7)]);
const described = (text) => [...varint(Buffer.byteLength(text)), ...Buffer.from(text)];
const fares = Array.from({ length: 50_000 }, (_, cents) => [0, ...varint(cents)]);
const flights = [1, ...described("A"), 1, ...described("Zürich".padEnd(100_000))];
const hostile = new Catalog(
  Uint8Array.from([1, ...flights, 0, ...varint(fares.length), ...fares.flat()]),
);
assert.throws(() => hostile.returnsFor("A", 1_000_000), TooLarge);
hostile.free();

const offer = (outbound, inbound, cents, fare = "") => ({ outbound, inbound, cents, fare });

function checkRefusal(search, position, leg) {
  const flight = leg === "outbound" ? "outbound" : "return";
  const field = leg === "fare" ? "fare name" : `${flight} description`;
  assert.throws(() => encode(search), (error) => {
    assert.ok(error instanceof Garbled);
    assert.deepEqual(error.value, { position, leg });
    assert.ok(error.message.startsWith(`the ${field} of offer ${position} `));
    return true;
  });
}

// Half of a surrogate pair reaches the package as U+FFFD, so these two flights would be merged.
const halves = [offer("BA428 \ud83d", "BA441", 15_900), offer("BA428 \ud83c", "BA443", 14_250)];
checkRefusal(halves, 0, "outbound");
checkRefusal(
  [offer("A", "X", 100), offer("B", "\ude00Y", 200), offer("A\ud83d", "X", 300)],
  1,
  "inbound",
);
checkRefusal([offer("Z\ufffdrich", "Z\ufffdrich", 100)], 0, "outbound");

const table = Array.from({ length: 10_000 }, (_, i) =>
  offer(`out ${Math.floor(i / 100)}`, `back ${i % 100}`, 10_000 + i),
);
for (const cents of [100, Number.MAX_SAFE_INTEGER]) {
  checkRefusal([...table, offer("out 0", "back \ufffd", cents)], 10_000, "inbound");
}

const accepted = ["\u{1F600}", "\ufffe", "\ufffc", "\\ufffd"].map((text) => offer(text, "X", 100));
assert.deepEqual(decode(encode(accepted)), [...accepted].reverse());

// Reading refuses nothing for being garbled, in a lookup or in a payload.
const whole = new Catalog(encode([offer("BA428 \u{1F600}", "BA441", 15_900)]));
assert.deepEqual(whole.returnsFor("BA428 \ud83d"), []);
whole.free();

const earlierPayload = Uint8Array.from([1, 1, 3, 0xef, 0xbf, 0xbd, 1, 1, 0x58, 0, 1, 0, 100]);
assert.deepEqual(decode(earlierPayload), [offer("\ufffd", "X", 100)]);
const earlier = new Catalog(earlierPayload);
assert.deepEqual(earlier.returnsFor("\ufffd"), [{ flight: "X", cents: 100, fare: "" }]);
earlier.free();

// Every string of up to three of these. Halves join up in some of them, and the rest are what a
// conversion might drop or change.
const units = [
  "", "a", "\0", "é", "\ud83d", "\ud83c", "\ude00", "\ufeff", "\ufffc", "\ufffd", "\uffff",
];
const strings = new Set(units.flatMap((a) => units.flatMap((b) => units.map((c) => a + b + c))));

// Any text comes back just as it was written, unless it's garbled, and then it's refused. The
// higher price is for the general search.
for (const text of [...strings].flatMap((short) => [short, short + "x".repeat(300) + short])) {
  const isIntact = text.isWellFormed() && !text.includes("\ufffd");
  for (const cents of [100, Number.MAX_SAFE_INTEGER]) {
    for (const leg of ["outbound", "inbound", "fare"]) {
      const search = [offer("A", "X", 200), { ...offer("A", "X", cents), [leg]: text }];
      if (isIntact) checkedPayload(search);
      else checkRefusal(search, 1, leg);
    }
  }
}

checkRefusal(
  [
    offer("A", "X", 100, "Basic"),
    offer("A", "X", 200, "Fl\ufffdx"),
    offer("B\ufffd", "X", 300, "Basic"),
  ],
  1,
  "fare",
);
checkRefusal([offer("A", "X\ufffd", 100, "\ufffd")], 0, "inbound");
checkRefusal([offer("A", "X", 100, "Flex \ud83d")], 0, "fare");

const inOrder = [
  offer("A", "X", 10_000, "Basic"),
  offer("A", "Y", 12_000, "Basic"),
  offer("A", "Y", 12_000, "Flex"),
  offer("A", "X", 15_000, "Flex"),
  offer("A", "X", 15_500, "Flex"),
  offer("B", "X", 11_000, "Flex"),
  offer("B", "Y", 11_000, ""),
  offer("B", "Y", 11_000, "Flex"),
];
const pick = (...positions) => positions.map((at) => inOrder[at]);
const returns = (...positions) =>
  pick(...positions).map(({ inbound, cents, fare }) => ({ flight: inbound, cents, fare }));

const named = new Catalog(
  encode([...pick(7, 4, 0, 2, 1, 5, 3, 0), { outbound: "B", inbound: "Y", cents: 11_000 }]),
);
assert.deepEqual(named.offers(494), inOrder);
assert.throws(() => named.offers(493), TooLarge);
assert.deepEqual(named.fareNames(), ["", "Basic", "Flex"]);

assert.deepEqual(named.returnsFor("B"), returns(5, 6, 7));
assert.deepEqual(named.returnsFor("B", undefined, ""), returns(6));
for (const fare of ["Basic", "flex"]) assert.deepEqual(named.returnsFor("B", 0, fare), []);
assert.deepEqual(named.returnsFor("A", 186, "Flex"), returns(2, 3, 4));
assert.throws(() => named.returnsFor("A", 185, "Flex"), TooLarge);

assert.deepEqual(named.firstScreen(), pick(0, 6, 5, 2));
assert.deepEqual(named.firstScreen(245, null), pick(0, 6, 5, 2));
assert.throws(() => named.firstScreen(244), TooLarge);
assert.deepEqual(named.firstScreen(124, "Flex"), pick(5, 2));
assert.deepEqual(named.firstScreen(undefined, ""), pick(6));
named.free();

const ownFares = Array.from({ length: 10_000 }, (_, n) => offer(`o ${n}`, "X", 100, `f ${n}`));
assert.ok(checkedPayload(ownFares).length < 300_000);

// An old payload whose flight A has no offers.
const oldPayload = Uint8Array.from([1, 2, 1, 0x41, 1, 0x42, 1, 1, 0x58, 0, 0, 1, 0, 100]);
const unused = new Catalog(oldPayload);
assert.deepEqual([unused.firstScreen(), unused.fareNames()], [[offer("B", "X", 100)], [""]]);
unused.free();

const empty = new Catalog(encode([]));
assert.deepEqual([empty.firstScreen(), empty.fareNames()], [[], []]);
empty.free();

// The old payload of 400 million offers that's described in ../large_fares.stet.
const numbers = Array.from({ length: 20_000 }, (_, n) => n);
const list = [varint(20_000), numbers.map((n) => described(`${n}`.padStart(5, "0")))];
const side = [varint(20_000), 0, numbers.map((n) => [0, varint(n)])];
const hugePayload = (corrections) =>
  Uint8Array.from([1, list, list, side, side, corrections, 0, numbers.map(() => 0)].flat(Infinity));
const huge = new Catalog(hugePayload([2, 0, 100, varint(7 * 20_000 + 8), 29]));
const screen = huge.firstScreen();
assert.equal(screen.length, 20_000);
assert.deepEqual(screen.slice(0, 4), [
  offer("00000", "00001", 1),
  offer("00001", "00000", 1),
  offer("00007", "00009", 1),
  offer("00002", "00000", 2),
]);
huge.free();

// The rest is about default fare names.
const standard = new Catalog(oldPayload, "Standard");
assert.deepEqual(standard.firstScreen(), [offer("B", "X", 100, "Standard")]);
assert.deepEqual(standard.fareNames(), ["Standard"]);
assert.deepEqual(decode(oldPayload, undefined, "Standard"), standard.firstScreen());
assert.deepEqual(decode(oldPayload, 66, "Standard"), standard.firstScreen());
assert.throws(() => decode(oldPayload, 65, "Standard"), TooLarge);
standard.free();

const partlyNamed = [
  offer("A", "Y", 90),
  offer("A", "X", 100),
  offer("A", "X", 100, "Basic"),
  offer("A", "X", 100, "Flex"),
  offer("B", "X", 90, "Flex"),
];
const patched = (name, ...positions) =>
  positions.map((at) => ({ ...partlyNamed[at], fare: partlyNamed[at].fare || name }));
const partly = encode(partlyNamed);

const economy = new Catalog(partly, "Economy");
for (const plain of [new Catalog(partly), new Catalog(partly, "")]) {
  assert.deepEqual([plain.fareNames(), plain.offers()], [["", "Basic", "Flex"], partlyNamed]);
  plain.free();
}

assert.deepEqual(economy.fareNames(), ["Basic", "Economy", "Flex"]);
assert.deepEqual(economy.offers(), patched("Economy", 0, 2, 1, 3, 4));
assert.deepEqual(economy.firstScreen(), patched("Economy", 0, 4, 2, 3));
assert.deepEqual(economy.returnsFor("A", undefined, "Economy"), [
  { flight: "Y", cents: 90, fare: "Economy" },
  { flight: "X", cents: 100, fare: "Economy" },
]);
assert.deepEqual(economy.returnsFor("A", undefined, ""), []);
assert.deepEqual(economy.firstScreen(65, "Economy"), patched("Economy", 0));
assert.throws(() => economy.firstScreen(64, "Economy"), TooLarge);
economy.free();

// A default that's already a fare's name joins that fare.
const joined = new Catalog(partly, "Flex");
assert.deepEqual(joined.fareNames(), ["Basic", "Flex"]);
assert.deepEqual(joined.offers(), patched("Flex", 0, 2, 3, 4));
assert.deepEqual(joined.firstScreen(), patched("Flex", 0, 4, 2));
joined.free();

for (const [search, names] of [[[offer("A", "X", 100, "Flex")], ["Flex"]], [[], []]]) {
  const unchanged = new Catalog(encode(search), "Standard");
  assert.deepEqual(unchanged.fareNames(), names);
  assert.deepEqual(unchanged.firstScreen(undefined, "Standard"), []);
  unchanged.free();
}

// Half of a surrogate pair is U+FFFD, in a default as in a filter.
const halved = new Catalog(oldPayload, "S\ud83d");
assert.deepEqual(halved.firstScreen(undefined, "S\ud83d"), [offer("B", "X", 100, "S\ufffd")]);
halved.free();

const hugeStandard = new Catalog(hugePayload([0]), "Standard");
assert.deepEqual(
  hugeStandard.firstScreen(),
  numbers.map((n) => offer(`${n}`.padStart(5, "0"), "00000", n, "Standard")),
);
hugeStandard.free();
