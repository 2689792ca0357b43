import ./rules/comparison { compare }
import ./rules/decisions { Remedy, decide }
import ./rules/helpers { kept, no_sign, street_of }

fn work_if_all(remedy: Remedy) -> List<Text> {
  var street = street_of([kept(0, 200, [])], [no_sign(0, 100), kept(100, 300, [:loading])])
  for section in compare(street).reversed() { decide(edit street, section, remedy) }
  jobs_for(street).map(job => job.work)
}

test "the work depends on whether there's a sign, an order or both" {
  expect work_if_all(:change_sign) == ["Put up signs", "Replace signs", "Take down signs"]
  expect work_if_all(:amend_order) == ["Revoke the order", "Vary the order", "Make an order"]
}
