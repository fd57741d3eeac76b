// The calls that list the steps' tolerances and set one. gap_limits.stet works out what they allow.
import calls
import time { Date }
import server/backend { Now, Tx, User }
import ./access
import ./account
import ./figures
import ./gap_limits { Setting, Tolerance, tolerance_on }
import ./history
import ./roles { Role }
import ./state { State }
import ./tally { Place, Tally, is_step }

// A step that an admin can set, with the tolerance that it has today.
pub data ListedStep { key id: Text, title: Text, tolerance: Tolerance, has_left: Bool }

pub data ShownSetting {
  key number: Int,
  step_title: Text,
  tolerance: Tolerance,
  start: Date,
  who: Text,
  at: Moment,
}

// The newest setting comes first.
pub data ToleranceList { steps: List<ListedStep>, settings: List<ShownSetting>, may_set: Bool }

// Past days still follow the settings of a step that has left, so those have to stay correctable.
spec fn is_settable(db: State, place: Place) -> Bool {
  is_step(db.pipeline, place)
    or any setting in db.settings.all().values() { setting.place == place }
}

export query list(user: User, db: State, now: Now) -> ToleranceList {
  claim if succeeds {
    every place: Place {
      if is_settable(db, place) {
        any step in result.steps { step.id == place.id() }
      }
    }
  }

  settings = db.settings.all().values()
  ToleranceList {
    steps: settable_places(db).map(place => ListedStep {
      id: place.id(),
      title: figures.title_of(db, place),
      tolerance: tolerance_on(settings, time.date(now), place),
      has_left: not is_step(db.pipeline, place),
    }),
    settings: db.settings.all().reversed().to_list().map(((number, it)) => shown(db, number, it)),
    may_set: access.may_set_tolerance(user.role),
  }
}

// The pipeline's steps come first, and the rest are in the order that they were first set.
fn settable_places(db: State) -> List<Place> {
  claim every place: Place { result.has(place) == is_settable(db, place) }

  var places = Tally { stages: db.pipeline }.places()
  for setting in db.settings.all().values() {
    if not places.has(setting.place) { places.push(setting.place) }
  }

  places
}

fn shown(db: State, number: Int, setting: Setting) -> ShownSetting {
  ShownSetting {
    number,
    step_title: figures.title_of(db, setting.place),
    tolerance: setting.tolerance,
    start: setting.start,
    who: account.name_of(db, setting.stamp.user_id),
    at: setting.stamp.at,
  }
}

export mutation set(edit db: State, edit tx: Tx, step_id: Text, tolerance: Tolerance, start: Date) {
  claim succeeds
    == (tx.role >= Role.admin.rank()
      and any place: Place { place.id() == step_id and is_settable(old db, place) })
  claim if succeeds {
    db.settings.row((old db).settings.count_in(:all) + 1) is some(made)
      and made.place.id() == step_id
      and is_settable(old db, made.place)
      and made.tolerance == tolerance
      and made.start == start
  }

  // A tolerance changes no count or explanation, and isn't in any day's history.
  claim identical(db, State { ..old db, settings: db.settings })

  access.check_may_set_tolerance(tx)
  found = settable_places(db).first_where(it => it.id() == step_id)
  place = found else fail calls.invalid("That step is no longer in the pipeline.")

  // Settings are never removed, so the next number is always free.
  setting = Setting { place, tolerance, start, stamp: history.stamp(tx) }
  db.settings.insert(db.settings.size() + 1, setting)
}
