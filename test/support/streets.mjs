// Streets as a backup has them. Distances are in tenths of a metre, and times in minutes.
export const days = ["monday", "tuesday", "wednesday", "thursday", "friday", "saturday", "sunday"];
export const day = 24 * 60, week = 7 * day;
const zoneHours = { days: days.slice(0, 5), start: 510, end: 1110 };

const kept = (from, to, users, hours) => ({ span: { from, to }, restriction: { users, hours } });
export const residents = (from, to, hours = zoneHours) => kept(from, to, ["residents"], hours);
export const noWaiting = (from, to) => kept(from, to, [], { days, start: 0, end: 0 });
export const noSign = (from, to) => ({ span: { from, to }, restriction: null });

// Residents from end to end, and signed so apart from the holes, which are in order.
export function streetWithHoles(length, holes) {
  const ends = [0, ...holes.flatMap(hole => [hole.from, hole.to]), length], signs = [];
  for (let i = 0; i < ends.length; i += 2) {
    if (ends[i] < ends[i + 1]) signs.push(residents(ends[i], ends[i + 1]));
  }

  return { length, orders: [residents(0, length)], signs };
}

// A ban for the minutes of the week from `start` to `end`, which are less than a day apart.
export function briefBan({ from, to, start, end }) {
  return kept(from, to, [], { days: [days[Math.floor(start / day)]], start: start % day, end: end % day });
}
