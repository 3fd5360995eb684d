// Run by test/js_memory.sh, with the path of shelf.stet's build.
import assert from "node:assert/strict";
import { test } from "node:test";

const { Shelf } = await import(process.argv[2]);

const add = (first, end) => ({ tag: "add", values: [first, end] });
const merge = (first, end) => ({ tag: "merge", values: [first, end] });
const combine = (first, end) => ({ tag: "combine", values: [first, end] });
const lower = (value) => ({ tag: "lower", value });

function memoryInUse() {
  gc();
  gc();
  const { heapUsed, arrayBuffers } = process.memoryUsage();
  return heapUsed + arrayBuffers;
}

// Returns the summary of the sketch that the steps make, and the bytes that each such sketch holds.
// It goes by what's freed with them, which leaves out the code that was compiled to make them.
function measure(precision, steps) {
  const count = Math.min(500, 2 ** (20 - precision));
  const shelf = new Shelf(count, precision, steps);
  const summary = shelf.summary();
  const before = memoryInUse();
  shelf.free();
  return { ...summary, held: (before - memoryInUse()) / count };
}

const denseHeld = (precision) => measure(precision, ["make_dense"]).held;

function assertWithinDense(sketch) {
  const limit = 1.1 * denseHeld(sketch.precision) + 1024;
  assert(!sketch.isDense);
  assert(4 * sketch.setCount <= sketch.held, "the measure misses some memory");
  assert(sketch.held <= limit, `it holds ${sketch.held} bytes, and may hold ${limit}`);
}

for (const [how, precision, steps] of [
  ["added to", 14, [add(0, 4500)]],
  ["loaded", 14, [add(0, 4500), "reload"]],
  ["merged", 14, [add(0, 2250), merge(2250, 4500)]],
  ["combined", 14, [add(0, 2250), combine(2250, 4500)]],
  ["lowered", 18, [add(0, 4500), lower(14)]],
]) {
  test(`a sketch of 4,500 values that was ${how} takes about a dense one's memory`, () => {
    const sketch = measure(precision, steps);
    assert.deepEqual([sketch.savedSize, sketch.low, sketch.high], [11_703, 4396, 4502]);
    assertWithinDense(sketch);
  });
}

for (const [precision, count] of [[10, 290], [14, 4771], [18, 75_478]]) {
  test(`so does the largest sparse sketch at precision ${precision}`, () => {
    assertWithinDense(measure(precision, [add(0, count)]));
    assert(measure(precision, [add(0, count + 1)]).isDense);
  });
}

test("a sketch of 1,000 values takes under half of a dense one's memory", () => {
  const { held } = measure(14, [add(0, 1000)]);
  assert(held < denseHeld(14) / 2, `it holds ${held} bytes`);
});
