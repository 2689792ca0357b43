#!/usr/bin/env node
// Examples of what the verdict strip and the chart have to show, read from their pixels.
import { expect } from "./support/expect.mjs";
import { withPage } from "./support/page.mjs";
import { colourAt, count, isRed, markWidth, oneColumn, showsGap, showsPin, showsTimeLine } from "./support/pixels.mjs";
import { day, days, noSign, residents, streetWithHoles } from "./support/streets.mjs";

const everyTenMetres = Array.from({ length: 39 }, (_, i) => ({ from: 100 * i + 100, to: 100 * i + 101 }));

function withNoSign(length, holes) {
  const street = streetWithHoles(length, holes);
  return { ...street, signs: [...street.signs, ...holes.map(hole => noSign(hole.from, hole.to))] };
}

// Each has two columns of red in the strip, and a row of it in the chart at noon on every weekday.
async function shortDifferencesAreRed(page, width) {
  await page.open(withNoSign(4000, everyTenMetres), width);
  const picture = await page.picture();
  const missing = everyTenMetres.filter(hole =>
    count(picture, "strip", 4000, hole, isRed) < 2 * oneColumn.strip || [0, 1, 2, 3, 4].some(today => {
      const noon = today * day + 12 * 60;
      return count(picture, "chart", 4000, { ...hole, start: noon, end: noon + 60 }, isRed) < markWidth;
    }));
  expect(missing.length === 0, `${missing.length} of 39 short differences lack red at ${width} px`);
}

async function shortGapsAreHatched(page, width) {
  await page.open(streetWithHoles(4000, everyTenMetres), width);
  const picture = await page.picture();
  const missing = everyTenMetres.filter(hole =>
    !showsGap(picture, "strip", 4000, hole) || !showsGap(picture, "chart", 4000, hole));
  expect(missing.length === 0, `${missing.length} of 39 short gaps can't be seen at ${width} px`);
  expect(![...picture.strip, ...picture.chart].flat().some(isRed), `a gap is red at ${width} px`);
}

function millLane(signedDays) {
  const mornings = { days: days.slice(0, 5), start: 600, end: 720 };
  return { length: 400, orders: [residents(0, 400, mornings)], signs: [residents(0, 400, { ...mornings, days: signedDays })] };
}

async function theTimeLineLeavesItsBandRed(page, width) {
  for (const [signedDays, minute] of [[days.slice(0, 6), 5 * day + 600], [days.slice(1, 5), 600]]) {
    await page.open(millLane(signedDays), width);
    if (minute > day) await page.pressShow();
    const picture = await page.picture(), where = `on ${days[Math.floor(minute / day)]} at ${width} px`;
    expect(isRed(colourAt(picture, "chart", 400, 100, minute + 30)), `the time line covers the red ${where}`);
    expect(showsTimeLine(picture, minute), `the time line can't be seen ${where}`);
  }
}

async function thePinLeavesItsDifferenceRed(page, width) {
  await page.open(withNoSign(4000, everyTenMetres.slice(0, 1)), width);
  await page.pressShow();
  const picture = await page.picture();
  expect(showsPin(picture, 4000, 100), `the pin isn't at 10 m at ${width} px`);
  for (const part of ["strip", "chart"]) {
    expect(isRed(colourAt(picture, part, 4000, 100.5, day + 720)), `the pin covers the red in the ${part} at ${width} px`);
  }
}

await withPage(async page => {
  for (const width of [1366, 390]) {
    await shortDifferencesAreRed(page, width);
    await shortGapsAreHatched(page, width);
    await theTimeLineLeavesItsBandRed(page, width);
    await thePinLeavesItsDifferenceRed(page, width);
  }
});
