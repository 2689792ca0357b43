#!/usr/bin/env node
// Wherever the pin and the time line lie, both have to be seen, and so has the smallest mark under them.
import { expect } from "./support/expect.mjs";
import { withPage } from "./support/page.mjs";
import { bandHeight, count, isRed, showsGap, showsPin, showsTimeLine } from "./support/pixels.mjs";
import { briefBan, day, noWaiting, streetWithHoles, week } from "./support/streets.mjs";

// A tenth of a metre is a little under a pixel here, so the lines are moved across every pixel.
const length = 1400, width = 1366;

// The rails may cross a mark, but have to leave as much red as two columns of the thinnest band.
const leastRed = 2 * bandHeight;

async function pictureAt(page, place, minute) {
  await page.type("#spot", place / 10);
  await page.type("#time-of-week", minute);
  const picture = await page.picture(), where = `with the lines at ${place} and minute ${minute}`;
  expect(showsPin(picture, length, place), `the pin can't be seen ${where}`);
  expect(showsTimeLine(picture, minute), `the time line can't be seen ${where}`);
  return [picture, where];
}

// The mark is 0.1 m long, and a difference lasts one minute.
async function moveAcross(page, kind, from, start) {
  const mark = { from, to: from + 1, start, end: start + 1 };
  const street = streetWithHoles(length, kind === "gap" ? [mark] : []);
  if (kind === "difference") street.signs.push(briefBan(mark));
  await page.open(street, width);

  for (let step = -7; step <= 7; step++) {
    const place = Math.max(0, Math.min(length, from + step));
    const minute = Math.max(0, Math.min(week - 15, start - start % 15 + 45 * step));
    const [picture, where] = await pictureAt(page, place, minute);
    for (const part of ["strip", "chart"]) {
      const shown = kind === "gap"
        ? showsGap(picture, part, length, mark)
        : count(picture, part, length, mark, isRed) >= leastRed;
      expect(shown, `the ${kind} at ${from} is covered in the ${part} ${where}`);
    }
  }
}

await withPage(async page => {
  for (const kind of ["difference", "gap"]) {
    for (const [from, start] of [[0, 0], [703, 2 * day + 600], [length - 1, week - 1]]) {
      await moveAcross(page, kind, from, start);
    }
  }

  // Nor are the lines lost in a chart that's all red.
  await page.open({ ...streetWithHoles(length, []), signs: [noWaiting(0, length)] }, width);
  await pictureAt(page, 700, 3 * day);
});
