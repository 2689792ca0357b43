// Why a saved street's findings are enough to say how it stands.
part of standing

// The decisions that opening a street drops change no finding, and no card's remedy.
pub proof fn opening_changes_no_card(saved: Street, opened: Street, findings: List<Finding>) {
  require opened == with_standing_decisions(saved) and findings == findings_on(opened)
  claim findings_on(saved) == findings

  spec cards = sections_with(findings, :differs)
  claim every card in cards { remedy_for(saved, card) == remedy_for(opened, card) }

  comparison.ignores_joins(saved, opened)
  prove every section in compare(saved) {
    is_within_tolerance(saved, section) == is_within_tolerance(opened, section)
  } by {
    prove if section.agreement() == :different {
      remedy_for(saved, section) == remedy_for(opened, section)
    }

    ignores_other_decisions(saved, opened, section)
  }

  prove every card in cards { is_difference(opened, card) }
}

// Only the decision about a difference itself bears on whether it's within tolerance.
proof fn ignores_other_decisions(ours: Street, theirs: Street, section: Section) {
  require identical(theirs, Street { ..ours, decisions: theirs.decisions })
  require if section.agreement() == :different {
    remedy_for(ours, section) == remedy_for(theirs, section)
  }

  claim is_within_tolerance(ours, section) == is_within_tolerance(theirs, section)
}

pub proof fn speaks_for_every_place(street: Street) {
  spec found = standing_of(street)
  spec is_all_clear = found.cards == 0 and found.within_tolerance == 0 and not found.has_gap
  claim is_all_clear == every place in 0..street.length { agrees_at(street, place) }
  claim found.has_gap == any place in 0..street.length { not is_covered(street.signs, place) }

  (sections, findings) = (compare(street), findings_on(street))
  prove is_all_clear == every finding in findings { finding.verdict == :agrees }
  prove is_all_clear == every section in sections { section.agreement() == :same }
  prove found.has_gap == any section in sections { section.agreement() == :unknown }

  prove every place in 0..street.length {
    any section in sections { section.span.has(place) }
  }

  prove every section in sections {
    section.span.has(section.span.from) and section.span.to <= street.length
  }

  prove every section in sections {
    every place in section.span.from..section.span.to {
      agrees_at(street, place) == (section.agreement() == :same)
        and is_covered(street.signs, place) == (section.agreement() != :unknown)
    }
  } by {
    comparison.agreement_is_true(street, section, place)
  }

  prove every section in sections {
    agrees_at(street, section.span.from) == (section.agreement() == :same)
      and is_covered(street.signs, section.span.from) == (section.agreement() != :unknown)
  }
}
