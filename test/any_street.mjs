#!/usr/bin/env node
// On streets of any length, in windows of any width, each difference and gap has to show in the
// verdict strip and the chart, and nothing else may be red. The streets come from a fixed seed.
import { expect } from "./support/expect.mjs";
import { withPage } from "./support/page.mjs";
import { count, isRed, markWidth, showsGap } from "./support/pixels.mjs";
import { briefBan, noWaiting, streetWithHoles, week } from "./support/streets.mjs";

// A difference has to show as much red as one row across the smallest mark.
const leastRed = markWidth;

let seed = 1;
const below = limit => (seed = seed * 48271 % 2147483647) % limit;
const pick = items => items[below(items.length)];

// A ban that's signed but not ordered differs for just its own minutes.
function difference(from, to) {
  const minutes = pick([1, 1, 15, 120, 600]);
  const start = pick([0, week - minutes, below(week - minutes), below(week - minutes)]);
  return { kind: "difference", from, to, start, end: start + minutes };
}

const gap = (from, to) => ({ kind: "gap", from, to });
const sliver = (from, to) => ({ kind: "sliver", from, to });

// What may be found at one spot. `long` is enough kerb to be drawn at its own size.
const spots = [
  at => [difference(at, at + pick([1, 1, 2, 3]))],
  at => [gap(at, at + pick([1, 1, 2, 3]))],
  at => [sliver(at + 1, at + 2)],
  (at, long) => [difference(at, at + long), gap(at + long, at + long + 1), difference(at + long + 1, at + 2 * long + 1)],
  (at, long) => [gap(at, at + long), difference(at + long, at + long + 1), gap(at + long + 1, at + 2 * long + 1)],

  // These are too close to draw apart, so red comes first, and then gaps.
  at => [{ ...gap(at, at + 1), mayBeCovered: true }, difference(at + 1, at + 2), { ...gap(at + 2, at + 3), mayBeCovered: true }],
  at => [difference(at, at + 1), sliver(at + 3, at + 4)],
  at => [gap(at, at + 1), sliver(at + 3, at + 4)],
];

// There's always something on the first and the last 0.1 m.
function anyFaults(length) {
  const long = Math.min(30, Math.ceil(length / 45)), faults = [pick([difference, gap])(0, 1)];
  for (let at = long + 2; at + 3 * long + 6 < length; at += 3 * long + 6 + below(length / 10)) {
    faults.push(...pick(spots)(at, long));
  }

  return [...faults, pick([difference, gap])(length - 1, length)];
}

function streetWith(length, faults) {
  const street = { ...streetWithHoles(length, faults.filter(it => it.kind === "gap")), tolerance: 1 };
  for (const { kind, from, to, start, end } of faults) {
    if (kind === "difference") {
      street.signs.push(briefBan({ from, to, start, end }));
    } else if (kind === "sliver") {
      street.orders.push(noWaiting(from - 1, from));
      street.signs.push(noWaiting(from - 1, to));
    }
  }

  return street;
}

function expectFaultsToShow(picture, length, faults, where) {
  const differences = faults.filter(it => it.kind === "difference");
  const gaps = faults.filter(it => it.kind === "gap" && !it.mayBeCovered);
  for (const [part, columns] of Object.entries(picture)) {
    for (const fault of differences) {
      expect(count(picture, part, length, fault, isRed) >= leastRed, `no red in the ${part} at ${fault.from}, ${where}`);
    }

    for (const fault of gaps) {
      expect(showsGap(picture, part, length, fault), `no gap in the ${part} at ${fault.from}, ${where}`);
    }

    const scale = columns.length / length;
    const isNearDifference = x => differences.some(it => it.from * scale - markWidth <= x && x <= it.to * scale + markWidth);
    expect(columns.every((column, x) => isNearDifference(x) || !column.some(isRed)), `stray red in the ${part}, ${where}`);
  }
}

await withPage(async page => {
  for (const length of [10, 400, 1440, 2000, 4000, 20000]) {
    for (const width of [320 + below(200), 700 + below(300), 1100 + below(900)]) {
      const faults = anyFaults(length);
      await page.open(streetWith(length, faults), width);
      expectFaultsToShow(await page.picture(), length, faults, `of ${length} tenths, at ${width} px`);
    }
  }
});
