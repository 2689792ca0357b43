// A made-up street for the first visit, with one of each kind of trouble.
import ./rules/hours { Day, Hours }
import ./rules/kerb { Distance, Span, Stretch }
import ./rules/restriction { Group, Restriction }
import ./rules/street { Street }

const all_week = Hours { days: Day.all, start: 0, end: 0 }
const zone_hours = Hours { days: Day.all[..5], start: 8 * 60 + 30, end: 18 * 60 + 30 }
const shop_hours = Hours { days: Day.all[..6], start: 7 * 60, end: 19 * 60 }
const late_nights = Hours { days: [:friday, :saturday, :sunday], start: 22 * 60, end: 3 * 60 }

fn stretch(from: Distance, to: Distance, users: List<Group>, hours: Hours) -> Stretch {
  Stretch { span: Span { from, to }, restriction: Restriction { users, hours } }
}

pub fn example_street() -> Street {
  Street {
    name: "Tanner’s Grove",
    side: "N16, north side",
    length: 1200,
    orders: [
      stretch(0, 60, [], all_week),
      stretch(60, 190, [:residents], zone_hours),
      stretch(190, 360, [:residents], zone_hours),
      stretch(360, 580, [:residents, :paying], zone_hours),
      stretch(580, 700, [:loading], shop_hours),
      stretch(580, 700, [], late_nights),
      stretch(700, 1140, [:residents], zone_hours),
      stretch(1140, 1200, [], all_week),
    ],
    signs: [
      stretch(0, 90, [], all_week),
      stretch(90, 360, [:residents], zone_hours),
      stretch(360, 580, [:residents, :paying], Hours { ..zone_hours, days: Day.all[..6] }),
      stretch(580, 700, [:loading], shop_hours),
      stretch(580, 700, [], Hours { ..late_nights, end: 0 }),
      stretch(700, 830, [:residents], zone_hours),
      stretch(830, 896, [:disabled], all_week),
      stretch(896, 1020, [:residents], zone_hours),
    ],
  }
}
