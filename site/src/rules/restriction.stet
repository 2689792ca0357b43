// Who may park at one place, and when.
import ./hours { Hours, WeekMinute, week_minutes }

pub table Group | label: Str {
  residents     | "Residents"
  business      | "Business permits"
  paying        | "Pay by phone"
  disabled      | "Blue Badge"
  loading       | "Loading"
  car_club      | "Car club"
}

// During its hours, only `users` may park. With no users, it's "no waiting".
pub data Restriction { users: List<Group>, hours: Hours }

// Who may park at one minute.
pub type Access = anyone | only(List<Group>)

pub fn Access.is_kept_for(self, group: Group) -> Bool { self is :only(users) and users.has(group) }

pub fn Access.is_kept_only_for(self, group: Group) -> Bool {
  Group.all.all(other => @is_kept_for(other) == (other == group))
}

// Where several restrictions are in force at once, a driver has to satisfy them all. The groups
// always come in the same order, so that the order they were ticked in makes no difference.
pub fn access_at(restrictions: [Restriction], minute: WeekMinute) -> Access {
  claim (result is :anyone) == every rule in restrictions { not rule.hours.has(minute) }
  claim every group: Group {
    (result is :anyone or result.is_kept_for(group))
      == every rule in restrictions { not rule.hours.has(minute) or rule.users.has(group) }
  }

  access_under(in_force(restrictions, minute))
}

fn in_force(restrictions: [Restriction], minute: WeekMinute) -> List<Restriction> {
  restrictions.filter(rule => rule.hours.has(minute))
}

fn access_under(rules: [Restriction]) -> Access {
  if rules.is_empty() { return :anyone }
  :only(Group.all.filter(group => rules.all(rule => rule.users.has(group))))
}

// Returns the next minute at which who may park might change.
pub fn next_change(restrictions: [Restriction], minute: WeekMinute) -> Int {
  claim minute < result <= week_minutes
  claim every later in minute..result {
    access_at(restrictions, later) == access_at(restrictions, minute)
  }

  claim every later in minute..result {
    every rule in restrictions { rule.hours.has(later) == rule.hours.has(minute) }
  }

  var edge = week_minutes
  for i, rule in restrictions {
    invariant every later in minute..edge {
      in_force(restrictions[..i], later) == in_force(restrictions[..i], minute)
    }

    edge = min(edge, rule.hours.next_edge(minute))
  }

  edge
}

pub spec fn are_the_same(ours: [Restriction], theirs: [Restriction]) -> Bool {
  every rule: Restriction { ours.has(rule) == theirs.has(rule) }
}

// Who may park doesn't depend on the order of the restrictions, or on one being there twice.
pub proof fn ignores_order(ours: [Restriction], theirs: [Restriction], minute: WeekMinute) {
  require are_the_same(ours, theirs)
  claim access_at(ours, minute) == access_at(theirs, minute)

  has_one_form(ours, theirs, minute)
}

// Two answers that let the same drivers park are equal, so they're never taken for a difference.
pub proof fn has_one_form(ours: [Restriction], theirs: [Restriction], minute: WeekMinute) {
  require (access_at(ours, minute) is :anyone) == (access_at(theirs, minute) is :anyone)
  require every group: Group {
    access_at(ours, minute).is_kept_for(group) == access_at(theirs, minute).is_kept_for(group)
  }

  claim access_at(ours, minute) == access_at(theirs, minute)

  (our_rules, their_rules) = (in_force(ours, minute), in_force(theirs, minute))
  prove our_rules.is_empty() == their_rules.is_empty()
  filter_same(
    Group.all,
    group => our_rules.all(rule => rule.users.has(group)),
    group => their_rules.all(rule => rule.users.has(group)),
  )
}
