import ./rules/comparison { compare }
import ./rules/decisions { Remedy, decide }
import ./rules/generators { FineStreet, WheeledStreet }
import ./rules/helpers { differences, kept, no_sign, residents, street_of }
import ./rules/kerb { Stretch }
import ./rules/model

fn work_if_all(remedy: Remedy) -> List<Text> {
  var street = street_of([kept(0, 200, [])], [no_sign(0, 100), kept(100, 300, [:loading])])
  for section in compare(street).reversed() { decide(edit street, section, remedy) }
  jobs_for(street).map(job => job.work)
}

test "the work depends on whether there's a sign, an order or both" {
  expect work_if_all(:change_sign) == ["Put up signs", "Replace signs", "Take down signs"]
  expect work_if_all(:amend_order) == ["Revoke the order", "Vary the order", "Make an order"]
}

fn signs_wanted(orders: List<Stretch>) -> List<Text> {
  var street = street_of(orders, [no_sign(0, 300)])
  decide(edit street, compare(street)[0], :change_sign)
  jobs_for(street).map(job => job.wanted)
}

test "a job names a restriction that's along only part of its kerb" {
  expect signs_wanted([residents(100, 200), kept(0, 300, []), residents(201, 300)]) == [
    [
      "No waiting (Mon–Fri 08:30–18:30)",
      "Residents only (Mon–Fri 08:30–18:30) at 10–20 m",
      "Residents only (Mon–Fri 08:30–18:30) at 20.1–30 m",
    ].join("\n"),
  ]
}

test "a job words stretches that meet or overlap as one" {
  expect signs_wanted([kept(200, 300, []), kept(0, 100, []), kept(20, 50, []), kept(100, 200, [])])
    == ["No waiting (Mon–Fri 08:30–18:30)"]
}

data Line { team: Text, work: Text }

Line is csv.Csv {
  team as "Team"
  work as "Work"
}

test "every difference is in the CSV, as a job or in the last row's count" (fine: FineStreet) {
  street = fine.decided()
  lines = csv.decode<Line>(to_csv(street), ',')
  job_count = lines.count(line => line.team == "Sign crew" or line.team == "Traffic orders team")
  left_out = differences(street).size - job_count
  expect lines.count(line => line.team == "Undecided") == min(left_out, 1)
  if left_out > 0 {
    work =
      "These lists leave out {left_out} undecided difference{if left_out > 1 { "s" } else { "" }}."
    expect lines.last() == Line { team: "Undecided", work }
  }
}

// The number in "These lists leave out 2 …", or 0 if the team has no such row.
fn count_under(team: Str, lines: [Line]) -> Int {
  line = lines.first_where(it => it.team == team) else return 0
  line.work.split(' ').list()[4].to_int() else panic("no count")
}

test "with a tolerance, each difference is in the CSV once" (wheeled: WheeledStreet) {
  street = wheeled.street()
  lines = csv.decode<Line>(to_csv(street), ',')
  job_count = lines.count(line => line.team == "Sign crew" or line.team == "Traffic orders team")
  within = differences(street).count(it => model.is_within_tolerance(street, it.span.from))
  expect count_under("Within tolerance", lines) == within
  expect count_under("Undecided", lines) == differences(street).size - job_count - within
  expect jobs_for(street) == jobs_for(Street { ..street, tolerance: 0 })
}
