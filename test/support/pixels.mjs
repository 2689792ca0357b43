// What to look for in a picture of the verdict strip and the chart.
import { week } from "./streets.mjs";

// The least size of a mark, in pixels, as README.md promises it. These aren't read from the page,
// so that a mark that shrinks is noticed.
export const markWidth = 6, bandHeight = 4;

// The pixels in one column of each part. Only the strip's top rows count, which are above its words.
export const oneColumn = { strip: 6, chart: 140 };

// How many pixels from what it points to each line is looked for.
const timeLineReach = 5, pinReach = 6;

export const isRed = ([red, green, blue]) => red > 180 && green < 90 && blue < 90;

const isBlue = ([red, , blue]) => red < 70 && blue > 150;

// A gap's hatching is plain to see where it's dark grey.
const isHatched = colour => Math.max(...colour) < 140 && Math.max(...colour) - Math.min(...colour) < 25;

// Counts the pixels of a colour along some kerb, or within half a mark of it. In the chart, that's
// for the minutes from `start` to `end`.
export function count(picture, part, length, { from, to, start = 0, end = week }, isColour) {
  // At either end, a mark has all of its extra size on the inner side.
  const near = (all, first, last) => all.slice(
    Math.max(0, Math.min(Math.floor(first * all.length) - markWidth / 2, all.length - markWidth)),
    Math.max(markWidth, Math.ceil(last * all.length) + markWidth / 2),
  );
  return near(picture[part], from / length, to / length)
    .flatMap(column => part === "chart" ? near(column, start / week, end / week) : column.slice(0, oneColumn.strip))
    .filter(isColour).length;
}

// A gap is easy to see if it has as much dark hatching as would fill a column.
export function showsGap(picture, part, length, { from, to }) {
  return count(picture, part, length, { from, to }, isHatched) >= oneColumn[part];
}

// The time line is easy to see if nearly all of the chart's width has blue close to that minute.
export function showsTimeLine(picture, minute) {
  const row = Math.round(minute / week * picture.chart[0].length);
  const hasBlue = column => column.slice(Math.max(0, row - timeLineReach), row + timeLineReach).some(isBlue);
  return picture.chart.filter(hasBlue).length > 0.95 * picture.chart.length;
}

// So is the pin, if it runs all the way down the strip and the chart, close to that place.
export function showsPin(picture, length, place) {
  return Object.values(picture).every(columns => {
    const x = Math.round(place / length * columns.length);
    const near = columns.slice(Math.max(0, x - pinReach), x + pinReach);
    return columns[0].every((_, y) => near.some(column => isBlue(column[y])));
  });
}

export function colourAt(picture, part, length, place, minute) {
  const column = picture[part][Math.floor(place / length * picture[part].length)];
  return column[Math.floor(minute / week * column.length)];
}
