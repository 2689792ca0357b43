import ./comparison { compare }
import ./helpers { kept, no_sign, street_of }

test "two remedies may make room for a car that neither does alone" {
  var street = street_of([kept(0, 60, [:residents])], [kept(0, 30, []), no_sign(30, 60)])
  sections = compare(street)
  expect effect_of(street, sections[1], :change_sign).spaces == 0
  decide(edit street, sections[0], :change_sign)
  expect effect_of(street, sections[1], :change_sign)
    == Supply { spaces: 1, space_minutes: 50 * 60 }
  expect effect_of(street, sections[1], :amend_order).spaces == -1
}
