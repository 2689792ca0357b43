// The ways in which one section's signs differ from its orders, each with all its times.
import ./comparison { Period, Section }
import ./hours { Day, DayMinute, Hours, WeekMinute, clock_of, day_minutes, day_of, week_minutes }
import ./restriction { Access }
import ./runs

// A spell may run on past the end of the week, into Monday.
pub data Spell { start: WeekMinute, minutes: Int } where 0 < minutes <= week_minutes

pub spec fn Spell.has(self, minute: Int) -> Bool {
  @start <= minute < @start + @minutes or minute + week_minutes < @start + @minutes
}

pub spec fn is_during(spells: [Spell], minute: Int) -> Bool {
  any spell in spells { spell.has(minute) }
}

// The orders allow one thing during these spells, and the signs another.
pub data Mismatch { ordered: Access, signed: Access, spells: List<Spell> }

// The mismatches say that at this minute the orders allow one thing, and the signs the other.
pub spec fn report(mismatches: [Mismatch], minute: Int, ordered: Access, signed: Access) -> Bool {
  any mismatch in mismatches {
    mismatch.ordered == ordered and mismatch.signed == signed and is_during(mismatch.spells, minute)
  }
}

pub spec fn mismatch_at(periods: [Period], minute: Int, ordered: Access, signed: Access) -> Bool {
  ordered != signed and any period in periods {
    period.has(minute) and period.value.ordered == ordered and period.value.signed == signed
  }
}

pub fn mismatches_in(section: Section) -> List<Mismatch> {
  require section.periods.all(period => period.to <= week_minutes)
  claim every minute in 0..week_minutes {
    every sides: (Access, Access) {
      report(result, minute, sides.0, sides.1)
        == mismatch_at(section.periods, minute, sides.0, sides.1)
    }
  }

  found = spells_by_sides(section.periods)
  mismatches = found.map((sides, spells) => Mismatch {
    ordered: sides.0,
    signed: sides.1,
    spells: join_round_week(spells),
  })

  mismatches.sorted_by(mismatch => mismatch.spells[0].start)
}

fn spells_by_sides(periods: [Period]) -> Map<(Access, Access), List<Spell>> {
  proved require every period in periods { period.to <= week_minutes }
  claim every minute in 0..week_minutes {
    every sides: (Access, Access) {
      (result.get(sides) is some(spells) and is_during(spells, minute))
        == mismatch_at(periods, minute, sides.0, sides.1)
    }
  }

  var found = Map<(Access, Access), List<Spell>>()
  for i, period in periods {
    invariant every minute in 0..week_minutes {
      every sides: (Access, Access) {
        (found.get(sides) is some(spells) and is_during(spells, minute))
          == mismatch_at(periods[..i], minute, sides.0, sides.1)
      }
    }

    if period.value.differs() and period.value.signed is some(signed) {
      spell = Spell { start: period.from, minutes: period.size() }
      found.get_or_insert((copy period.value.ordered, copy signed), []).push(spell)
    }
  }

  found
}

// Sunday night and Monday morning are one spell, though they're at opposite ends of the week.
fn join_round_week(take spells: List<Spell>) -> List<Spell> {
  claim every minute in 0..week_minutes { is_during(result, minute) == is_during(spells, minute) }

  last = spells.size - 1
  if last > 0
      and spells[0].start == 0
      and spells[last].start + spells[last].minutes == week_minutes {
    spells[last].minutes += spells[0].minutes
    spells.remove(0)
  }

  spells
}

pub spec fn differ_at(periods: [Period], minute: Int) -> Bool {
  any period in periods {
    period.has(minute) and period.value.signed is some(signed) and signed != period.value.ordered
  }
}

pub fn minutes_differing(section: Section) -> Int {
  claim if runs.tiles(section.periods, week_minutes) {
    result == range_list(0, week_minutes).count(minute => differ_at(section.periods, minute))
  } by {
    prove every later in 0..section.periods.size {
      every earlier in 0..later { section.periods[earlier].to <= section.periods[later].from }
    }

    runs.add_up(
      section.periods,
      week_minutes,
      reading => reading.differs(),
      minute => differ_at(section.periods, minute),
    )
  }

  section.periods.filter(period => period.value.differs()).sum(period => period.size())
}

// Spells at the same time on different days go together, as they would on a sign. `long` has those
// that no sign could word.
pub data Times { daily: List<Hours>, long: List<Spell> }

pub fn times_of(spells: [Spell]) -> Times {
  claim every minute in 0..week_minutes {
    (is_within(result.daily, minute) or is_during(result.long, minute)) == is_during(spells, minute)
  }

  var daily = List<Hours>(), long = List<Spell>()
  for spell in spells {
    if spell.as_hours() is some(hours) { add_days(edit daily, hours) } else { long.push(spell) }
  }

  Times { daily, long }
}

pub spec fn is_within(all: [Hours], minute: WeekMinute) -> Bool {
  any hours in all { hours.has(minute) }
}

// A sign can word up to 24 hours, or a row of whole days.
fn Spell.as_hours(self) -> Hours? {
  claim if result is some(hours) {
    every minute in 0..week_minutes { hours.has(minute) == @has(minute) }
  }

  (start, end) = (clock_of(@start), clock_of(@start + @minutes))
  if @minutes <= day_minutes { return Hours { days: [day_of(@start)], start, end } }
  if start != 0 or end != 0 { return none }
  Hours {
    days: Day.all.filter(day => (day.at(0) - @start).floor_mod(week_minutes) < @minutes),
    start,
    end,
  }
}

fn add_days(edit all: List<Hours>, more: Hours) {
  claim every minute in 0..week_minutes {
    is_within(all, minute) == (is_within(old all, minute) or more.has(minute))
  }

  if all.find_where(hours => hours.start == more.start and hours.end == more.end) is some(index) {
    all[index].days.extend(more.days)
  } else {
    all.push(more)
  }
}
