// One gap on one day, with its explanations.
import calls { Seen }
import time { Date }
import server/backend { User }
import ../share/directions { Direction }
import ./access
import ./account
import ./explanation { Details, Explanation, Status }
import ./figures { ShownStep }
import ./ledger { Ledger }
import ./state { State }
import ./tally { Place, is_step }

// What someone saw when they explained a gap. If its size has changed since, they're asked again.
pub data GapVersion { day: Date, step_id: Text, size: Int? }

// The same for a revision of an explanation, or a decision about it.
pub data Version { day: Date, number: Int, revision: Int, gap: Int? }

pub data ShownExplanation {
  key id: Text,
  version: Version,
  step_id: Text,
  step_title: Text,
  has_step: Bool,  // a withdrawn one stays when its day loses that step
  author: Text,
  details: Details,
  direction: Direction,
  status: Status,
  changed_by: Text,
  changed_at: Moment,
  comment: Text,
  misfit: Text?,  // why it can't be accepted as it stands
  may_reword: Bool,
  may_decide: Bool,
  may_reopen: Bool,
}

pub data NamedCount { name: Text, count: Int? }

pub data GapReport {
  version: GapVersion,
  step: ShownStep,
  from: NamedCount,
  to: NamedCount,
  explanations: List<ShownExplanation>,
  is_closed: Bool,
}

export query report(user: User, db: State, day: Date, step_id: Text) -> GapReport {
  ledger = db.ledger_for(day)
  step = ledger.step(step_id)
  Place { from, to } = step.place
  GapReport {
    version: GapVersion { day, step_id, size: step.gap },
    step: figures.shown_step(db, ledger, db.tolerances_for(day, ledger), step),
    from: NamedCount { name: figures.point_name(db, from), count: ledger.tally.count(from) },
    to: NamedCount { name: figures.point_name(db, to), count: ledger.tally.count(to) },
    explanations: shown_explanations(db, user, day, ledger).filter(it => it.step_id == step_id),
    is_closed: ledger.is_closed(),
  }
}

pub fn shown_explanations(
  db: State,
  user: User,
  day: Date,
  ledger: Ledger,
) -> List<ShownExplanation> {
  claim if succeeds {
    result.size == ledger.explanations.size and every number, one in result {
      one.version.day == day
        and one.version.number == number
        and one.status == ledger.explanations[number].status
    }
  }

  List.filled_by(ledger.explanations.size, number => shown(db, user, day, ledger, number))
}

fn shown(db: State, user: User, day: Date, ledger: Ledger, number: Int) -> ShownExplanation {
  one = ledger.explanations[number]
  is_in_review = one.status.is_in_review()
  ShownExplanation {
    id: "{day}/{number}",
    version: version_of(day, ledger, number),
    step_id: one.place.id(),
    step_title: figures.title_of(db, one.place),
    has_step: is_step(ledger.tally.stages, one.place),
    author: account.name_of(db, one.author_id),
    details: one.details,
    direction: one.direction,
    status: one.status,
    changed_by: account.name_of(db, one.changed.user_id),
    changed_at: one.changed.at,
    comment: one.comment,
    misfit: if is_in_review {
      ledger.misfit(one.place, one.direction, one.details.amount)
    } else {
      none
    },
    may_reword: not ledger.is_closed()
      and one.status.is_unsettled()
      and access.may(user, :reword, one),
    may_decide: is_in_review and access.may(user, :decide, one),
    may_reopen: not ledger.is_closed()
      and one.status is :accepted
      and access.may(user, :reopen, one),
  }
}

fn version_of(day: Date, ledger: Ledger, number: Int) -> Version {
  one = ledger.explanation(number)
  Version { day, number, revision: one.revision, gap: ledger.tally.gap(one.place) }
}

// The explanation that someone's screen showed, as it's saved.
pub spec fn saved_explanation(db: State, day: Date, number: Int) -> Explanation? {
  (try db.days.row(day)).explanations.get(number)
}

// Whether neither an explanation nor its gap has changed since someone saw them.
pub spec fn is_up_to_date(db: State, seen: Version) -> Bool {
  saved_explanation(db, seen.day, seen.number) is some(one)
    and one.revision == seen.revision
    and has_size(db, seen.day, one.place, seen.gap)
}

pub spec fn has_size(db: State, day: Date, place: Place, size: Int?) -> Bool {
  db.days.row(day) is some(ledger) and ledger.tally.gap(place) == size
}

pub fn check_unchanged(seen: Seen<Version>, ledger: Ledger) {
  seen.check_unchanged(
    version_of(seen.value.day, ledger, seen.value.number),
    message: "This explanation or its gap has changed since you saw it. Look again before you decide.",
  )
}

pub fn check_same_gap(seen: Seen<GapVersion>, ledger: Ledger, place: Place) {
  seen.check_unchanged(
    GapVersion { day: seen.value.day, step_id: place.id(), size: ledger.tally.gap(place) },
    message: "This gap has changed since you saw it. Check that your explanation still fits.",
  )
}
