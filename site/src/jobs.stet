// The work lists that follow from a street's decisions and the gaps in its survey.
import csv
import fields
import ./rules/comparison { unsurveyed }
import ./rules/decisions { Decision }
import ./rules/kerb { Span, Stretch, restrictions_at }
import ./rules/street { Street }
import ./words

pub table Team | label: Str            | when_idle: Str {
  sign_crew    | "Sign crew"           | "No signs to change. Choose “Change the sign” on a difference to add one."
  order_team   | "Traffic orders team" | "No orders to amend. Choose “Amend the order” on a difference to add one."
  surveyors    | "Surveyors"           | "The whole kerb has been surveyed."
}

pub data Job { team: Team, span: Span, work: Text, now: Text, wanted: Text }
pub Job is fields.Fields

// Each team's jobs are in the order that they would be reached on foot.
pub fn jobs_for(street: Street) -> List<Job> {
  jobs =
    street.decisions.map(decision => job_for(street, decision)) + unsurveyed(street).map(survey_job)
  jobs.sorted_by(job => (Int(job.team), job.span.from))
}

fn job_for(street: Street, decision: Decision) -> Job {
  span = decision.difference.span
  (ordered, signed) = (wording(street.orders, span), wording(street.signs, span))
  match decision.remedy {
    :change_sign => Job {
      team: :sign_crew,
      span,
      work: if signed is none {
        "Put up signs"
      } else if ordered is none {
        "Take down signs"
      } else {
        "Replace signs"
      },
      now: signed else "No sign",
      wanted: ordered else "No sign",
    }
    :amend_order => Job {
      team: :order_team,
      span,
      work: if ordered is none {
        "Make an order"
      } else if signed is none {
        "Revoke the order"
      } else {
        "Vary the order"
      },
      now: ordered else "No order",
      wanted: signed else "No order",
    }
  }
}

// A difference means the same all along its span, so the wording at its start will do for all of
// it.
fn wording(stretches: [Stretch], span: Span) -> Text? {
  restrictions = restrictions_at(stretches, span.from)
  if restrictions.is_empty() { none } else { restrictions.map(words.rule).join("\n") }
}

fn survey_job(span: Span) -> Job {
  Job {
    team: :surveyors,
    span,
    work: "Survey the kerb",
    now: "Not surveyed",
    wanted: "Every sign recorded",
  }
}

pub fn to_csv(street: Street) -> Text {
  var sheet = csv.Writer.for_people(',')
  sheet.write_row(["Street", "Side", "Team", "From (m)", "To (m)", "Work", "Now", "Should be"])
  for job in jobs_for(street) {
    (from, to) = (words.in_metres(job.span.from), words.in_metres(job.span.to))
    sheet.write_row([
      street.name,
      street.side,
      job.team.label,
      from,
      to,
      job.work,
      job.now,
      job.wanted,
    ])
  }

  // Excel needs this mark to read the file as UTF-8.
  "\u{feff}{sheet.take_text()}"
}
