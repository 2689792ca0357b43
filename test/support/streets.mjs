// Streets as a backup has them, and what to look for in their pictures. Distances are in tenths of a
// metre, and times in minutes.
export const days = ["monday", "tuesday", "wednesday", "thursday", "friday", "saturday", "sunday"];
export const day = 24 * 60, week = 7 * day;
export const zoneHours = { days: days.slice(0, 5), start: 510, end: 1110 };

export const kept = (from, to, users, hours) => ({ span: { from, to }, restriction: { users, hours } });
export const residents = (from, to, hours = zoneHours) => kept(from, to, ["residents"], hours);
export const noSign = (from, to) => ({ span: { from, to }, restriction: null });

// Residents from end to end, and signed so apart from the holes, which are in order.
export function streetWithHoles(length, holes) {
  const ends = [0, ...holes.flatMap(hole => [hole.from, hole.to]), length], signs = [];
  for (let i = 0; i < ends.length; i += 2) {
    if (ends[i] < ends[i + 1]) signs.push(residents(ends[i], ends[i + 1]));
  }

  return { length, orders: [residents(0, length)], signs };
}

export const isRed = ([red, green, blue]) => red > 180 && green < 90 && blue < 90;

const isBlue = ([red, , blue]) => red < 70 && blue > 150;

// A gap's hatching is plain to see where it's dark grey.
export const isHatched = colour => Math.max(...colour) < 140 && Math.max(...colour) - Math.min(...colour) < 25;

// Counts the pixels of a colour along some kerb, or within 3 of it. In the chart, that's for the
// minutes from `start` to `end`. In the strip, it's above the words.
export function count(picture, part, length, { from, to, start = 0, end = week }, isColour) {
  // At either end, a mark has all of its extra size on the inner side.
  const near = (all, first, last) => all.slice(
    Math.max(0, Math.min(Math.floor(first * all.length) - 3, all.length - 6)),
    Math.max(6, Math.ceil(last * all.length) + 3),
  );
  return near(picture[part], from / length, to / length)
    .flatMap(column => part === "chart" ? near(column, start / week, end / week) : column.slice(0, 6))
    .filter(isColour).length;
}

// The time line is easy to see if nearly all of the chart's width has blue close to that minute.
export function showsTimeLine(picture, minute) {
  const row = Math.round(minute / week * picture.chart[0].length);
  const hasBlue = column => column.slice(Math.max(0, row - 5), row + 5).some(isBlue);
  return picture.chart.filter(hasBlue).length > 0.95 * picture.chart.length;
}

// So is the pin, if it runs all the way down the strip and the chart, close to that place.
export function showsPin(picture, length, place) {
  return Object.values(picture).every(columns => {
    const x = Math.round(place / length * columns.length), near = columns.slice(Math.max(0, x - 6), x + 6);
    return columns[0].every((_, y) => near.some(column => isBlue(column[y])));
  });
}

export function colourAt(picture, part, length, place, minute) {
  const column = picture[part][Math.floor(place / length * picture[part].length)];
  return column[Math.floor(minute / week * column.length)];
}

// Goes on after a failure, so that one run lists them all.
export function expect(isSo, what) {
  if (isSo) return;
  console.log(`FAILED: ${what}`);
  process.exitCode = 1;
}
