#!/usr/bin/env node
// Examples of what the verdict strip and the chart have to show, read from their pixels.
import { withPage } from "./support/page.mjs";
import { count, day, expect, isHatched, isRed, noSign, streetWithHoles } from "./support/streets.mjs";

const everyTenMetres = Array.from({ length: 39 }, (_, i) => ({ from: 100 * i + 100, to: 100 * i + 101 }));

function withNoSign(length, holes) {
  const street = streetWithHoles(length, holes);
  return { ...street, signs: [...street.signs, ...holes.map(hole => noSign(hole.from, hole.to))] };
}

async function shortDifferencesAreRed(page, width) {
  await page.open(withNoSign(4000, everyTenMetres), width);
  const picture = await page.picture();
  const missing = everyTenMetres.filter(hole =>
    count(picture, "strip", 4000, hole, isRed) < 12 || [0, 1, 2, 3, 4].some(today => {
      const noon = today * day + 12 * 60;
      return count(picture, "chart", 4000, { ...hole, start: noon, end: noon + 60 }, isRed) < 6;
    }));
  expect(missing.length === 0, `${missing.length} of 39 short differences lack red at ${width} px`);
}

async function shortGapsAreHatched(page, width) {
  await page.open(streetWithHoles(4000, everyTenMetres), width);
  const picture = await page.picture();
  const missing = everyTenMetres.filter(hole =>
    count(picture, "strip", 4000, hole, isHatched) < 6 || count(picture, "chart", 4000, hole, isHatched) < 140);
  expect(missing.length === 0, `${missing.length} of 39 short gaps can't be seen at ${width} px`);
  expect(![...picture.strip, ...picture.chart].flat().some(isRed), `a gap is red at ${width} px`);
}

await withPage(async page => {
  for (const width of [1366, 390]) {
    await shortDifferencesAreRed(page, width);
    await shortGapsAreHatched(page, width);
  }
});
