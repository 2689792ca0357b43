// The work lists that follow from a street's decisions and the gaps in its survey.
import csv
import fields
import ./rules/comparison { unsurveyed }
import ./rules/decisions { Decision, Remedy }
import ./rules/kerb { Span }
import ./rules/standing { Standing, standing_of }
import ./rules/street { Street, Tolerance }
import ./rules/terms { change_for }
import ./words

pub table Team | label: Str            | when_idle: Str {
  sign_crew    | "Sign crew"           | "No signs to change. Choose “Change the sign” on a difference to add one."
  order_team   | "Traffic orders team" | "No orders to amend. Choose “Amend the order” on a difference to add one."
  surveyors    | "Surveyors"           | "The whole kerb has been surveyed."
}

pub data Job { team: Team, span: Span, work: Text, now: Text, wanted: Text }
pub Job is fields.Fields

// Each team's jobs are in the order that they would be reached on foot.
pub fn jobs_for(street: Street) -> List<Job> {
  jobs =
    street.decisions.map(decision => job_for(street, decision)) + unsurveyed(street).map(survey_job)
  jobs.sorted_by(job => (Int(job.team), job.span.from))
}

fn job_for(street: Street, decision: Decision) -> Job {
  (span, remedy) = (decision.difference.span, decision.remedy)
  change = change_for(street, decision)
  Job {
    team: if remedy is :change_sign { :sign_crew } else { :order_team },
    span,
    work: work_for(remedy, change.now.is_empty(), change.wanted.is_empty()),
    now: words.what_is_along(change.now, span, remedy.changes),
    wanted: words.what_is_along(change.wanted, span, remedy.changes),
  }
}

table work_for(remedy: Remedy, has_none: Bool, wants_none: Bool) -> Str {
  :change_sign | true | _    => "Put up signs"
  :change_sign | _    | true => "Take down signs"
  :change_sign | _    | _    => "Replace signs"
  :amend_order | true | _    => "Make an order"
  :amend_order | _    | true => "Revoke the order"
  :amend_order | _    | _    => "Vary the order"
}

fn survey_job(span: Span) -> Job {
  Job {
    team: :surveyors,
    span,
    work: "Survey the kerb",
    now: "Not surveyed",
    wanted: "Every sign recorded",
  }
}

// Says how many differences are within tolerance, if any.
pub fn tolerance_note(found: Standing, tolerance: Tolerance) -> Text? {
  if found.within_tolerance == 0 { return none }
  left_out = found.within_tolerance.with_noun("difference", "differences")
  "These lists leave out {left_out} within the {words.distance(tolerance)} tolerance."
}

// Says how many cards have no job yet, if any.
pub fn undecided_note(found: Standing) -> Text? {
  count = found.undecided()
  if count == 0 { return none }
  "These lists leave out {count.with_noun("undecided difference", "undecided differences")}."
}

pub fn to_csv(street: Street) -> Text {
  var sheet = csv.Writer.for_people(',')
  sheet.write_row(["Street", "Side", "Team", "From (m)", "To (m)", "Work", "Now", "Should be"])
  for job in jobs_for(street) {
    (from, to) = (words.in_metres(job.span.from), words.in_metres(job.span.to))
    sheet.write_row([
      street.name,
      street.side,
      job.team.label,
      from,
      to,
      job.work,
      job.now,
      job.wanted,
    ])
  }

  found = standing_of(street)
  if tolerance_note(found, street.tolerance) is some(note) {
    sheet.write_row([street.name, street.side, "Within tolerance", "", "", note, "", ""])
  }

  if undecided_note(found) is some(note) {
    sheet.write_row([street.name, street.side, "Undecided", "", "", note, "", ""])
  }

  // Excel needs this mark to read the file as UTF-8.
  "\u{feff}{sheet.take_text()}"
}
