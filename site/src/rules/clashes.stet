// The ways in which one section's signs differ from its orders, each with all its times.
import ./comparison { Section }
import ./hours { WeekMinute, week_minutes }
import ./restriction { Access }

// A spell may run on past the end of the week, into Monday.
pub data Spell { start: WeekMinute, minutes: Int }

pub data Clash { ordered: Access, signed: Access, spells: List<Spell> }

pub fn clashes_in(section: Section) -> List<Clash> {
  var found = Map<(Access, Access), List<Spell>>()
  for period in section.periods {
    if period.value.differs() and period.value.signed is some(signed) {
      spell = Spell { start: period.from, minutes: period.size() }
      found.get_or_insert((copy period.value.ordered, copy signed), []).push(spell)
    }
  }

  clashes = found.map((sides, spells) => Clash {
    ordered: sides.0,
    signed: sides.1,
    spells: join_round_week(spells),
  })

  clashes.sorted_by(clash => clash.spells[0].start)
}

// Sunday night and Monday morning are one spell, though they're at opposite ends of the week.
fn join_round_week(take spells: List<Spell>) -> List<Spell> {
  last = spells.size - 1
  if last > 0
      and spells[0].start == 0
      and spells[last].start + spells[last].minutes == week_minutes {
    spells[last].minutes += spells[0].minutes
    spells.remove(0)
  }

  spells
}

pub fn minutes_differing(section: Section) -> Int {
  section.periods.filter(period => period.value.differs()).sum(period => period.size())
}
