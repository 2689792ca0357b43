import ./comparison { compare }
import ./decisions { decide }
import ./helpers { Sketch, kept, no_sign, sketched, street_of }

test "two remedies may make room for a car that neither does alone" {
  var street = street_of([kept(0, 60, [:residents])], [kept(0, 30, []), no_sign(30, 60)])
  sections = compare(street)
  span = sections[1].span
  expect Plan(street).effect_of(street, span, :change_sign).spaces == 0
  decide(edit street, sections[0], :change_sign)
  expect Plan(street).effect_of(street, span, :change_sign)
    == Supply { spaces: 1, space_minutes: 50 * 60 }
  expect Plan(street).effect_of(street, span, :amend_order).spaces == -1
}

test "a remedy's effect is what a recount of the whole street finds" (
  orders: List<Sketch>,
  signs: List<Sketch>,
  choices: [Remedy?; 10],
  remedy: Remedy,
) {
  var street = sketched(orders, signs)
  differences = compare(street).filter(section => section.verdict() == :differs)
  for i, difference in differences { decide(edit street, difference, choices[i]) }

  plan = Plan(street)
  for difference in differences {
    var trial = copy street
    decide(edit trial, difference, none)
    before = supply_in(after_work(trial), remedy.changes)
    decide(edit trial, difference, remedy)
    after = supply_in(after_work(trial), remedy.changes)
    expect plan.effect_of(street, difference.span, remedy) == after.minus(before)
  }
}
