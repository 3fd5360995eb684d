// How much memory a sketch holds in a build for JavaScript. memory_in_node.sh runs these tests, with
// the path of measured/node_library.stet's build.
import assert from "node:assert/strict";
import { test } from "node:test";

const { Shelf } = await import(process.argv[2]);

const add = (first, end) => ({ tag: "add", values: [first, end] });
const merge = (first, end) => ({ tag: "merge", values: [first, end] });
const combine = (first, end) => ({ tag: "combine", values: [first, end] });
const lower = (value) => ({ tag: "lower", value });

function memoryInUse() {
  gc();
  gc();
  const { heapUsed, arrayBuffers } = process.memoryUsage();
  return heapUsed + arrayBuffers;
}

// Returns the summary of the sketch that the steps make, and the bytes that each such sketch holds.
// It goes by what's freed with them, which leaves out the code that was compiled to make them.
function measure(precision, steps) {
  const count = Math.min(200, 2 ** (19 - precision));
  const shelf = new Shelf(count, precision, steps);
  const summary = shelf.summary();
  const before = memoryInUse();
  shelf.free();
  return { ...summary, held: (before - memoryInUse()) / count };
}

const denseSizes = [];
const denseHeld = (precision) => (denseSizes[precision] ??= measure(precision, ["make_dense"]).held);

function assertWithinDense(sketch) {
  const limit = 1.1 * denseHeld(sketch.precision) + 1024;
  assert(!sketch.isDense);
  assert(4 * sketch.setCount <= sketch.held, "the measure misses some memory");
  assert(sketch.held <= limit, `it holds ${sketch.held} bytes, and may hold ${limit}`);
}

for (const [how, precision, steps] of [
  ["added to", 14, [add(0, 4500)]],
  ["loaded", 14, [add(0, 4500), "reload"]],
  ["merged", 14, [add(0, 2250), merge(2250, 4500)]],
  ["combined", 14, [add(0, 2250), combine(2250, 4500)]],
  ["lowered", 18, [add(0, 4500), lower(14)]],
]) {
  test(`a sketch of 4,500 values that was ${how} takes about a dense one's memory`, () => {
    const sketch = measure(precision, steps);
    assert.deepEqual([sketch.savedSize, sketch.low, sketch.high], [11_703, 4396, 4502]);
    assertWithinDense(sketch);
  });
}

for (const [precision, count] of [[10, 290], [14, 4771], [18, 75_478]]) {
  test(`so does the largest sparse sketch at precision ${precision}`, () => {
    assertWithinDense(measure(precision, [add(0, count)]));
    assert(measure(precision, [add(0, count + 1)]).isDense);
  });
}

test("a sketch of 1,000 values takes under half of a dense one's memory", () => {
  const { held } = measure(14, [add(0, 1000)]);
  assert(held < denseHeld(14) / 2, `it holds ${held} bytes`);
});

// The same numbers are drawn on every run, so that a failure repeats.
let seed = 1;
function below(limit) {
  seed = (seed * 48_271) % 2_147_483_647;
  return seed % limit;
}

// Values come from among those that a sparse sketch has room for. Half of the steps bring just a
// few, since spare room is at its worst just after a list has had to grow.
function drawStep(precision) {
  const room = Math.floor(0.28 * 2 ** precision);
  const first = below(room);
  const end = first + 1 + below(below(2) ? room - first : Math.ceil(room / 100));
  return [
    add(first, end),
    add(first, end),
    merge(first, end),
    combine(first, end),
    { tag: "fit", value: 30 + below(6 * room) },
    "reload",
    "duplicate",
  ][below(7)];
}

// This is README.md's limit. It's at most a tenth more than a dense sketch, plus 1 KB.
for (let precision = 4; precision <= 18; precision++) {
  test(`at precision ${precision}, a sketch holds only what it needs, however it was made`, () => {
    for (let round = 0; round < 6; round++) {
      const steps = [add(0, below(Math.floor(0.25 * 2 ** precision)))];
      while (steps.length < 5) {
        steps.push(drawStep(precision));
        const sketch = measure(precision, steps);
        const dense = denseHeld(sketch.precision);
        const limit = (sketch.isDense ? dense : 4 * sketch.setCount) + 0.1 * dense + 1024;
        assert(sketch.held <= limit, `${sketch.held} bytes > ${limit}: ${JSON.stringify(steps)}`);
      }
    }
  });
}
