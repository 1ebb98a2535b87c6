// Takes the path of a build's index.js.
import assert from "node:assert/strict";
import { pathToFileURL } from "node:url";

const { Catalog, Damaged, InvalidArgument, TooLarge, decode, encode } = await import(
  pathToFileURL(process.argv[2])
);

// About 5,000 offers, with some missing and some discounted, and one at the highest price.
const offers = [{ outbound: "Zürich ✈", inbound: "", cents: Number.MAX_SAFE_INTEGER }];
for (let there = 0; there < 70; there++) {
  for (let back = 0; back < 70; back++) {
    if ((there * 70 + back) % 211 === 0) continue;
    const discount = (there * 70 + back) % 47 === 0 ? 100 + back : 0;
    const cents = 30_000 + there * there + 91 * back - discount;
    offers.push({ outbound: `out ${there}`, inbound: `back ${back}`, cents });
  }
}

const lines = (list) => list.map((one) => `${one.outbound}|${one.inbound}|${one.cents}`).sort();
const payload = encode(offers);
assert.ok(payload.length < offers.length, `${payload.length} bytes is under one for each offer`);
assert.deepEqual(lines(decode(payload)), lines(offers));

const catalog = new Catalog(payload);
const listed = catalog.outboundFlights().flatMap((outbound) =>
  catalog.returnsFor(outbound).map(({ flight, cents }) => ({ outbound, inbound: flight, cents })),
);
assert.deepEqual(lines(listed), lines(offers));
assert.deepEqual(catalog.returnsFor("no such flight"), []);
catalog.free();

assert.throws(() => new Catalog(payload.slice(0, -1)), Damaged);
assert.throws(() => decode(payload, 1_000), TooLarge);
for (const cents of [-1, 199.99]) {
  assert.throws(() => encode([{ outbound: "a", inbound: "b", cents }]), InvalidArgument);
}
