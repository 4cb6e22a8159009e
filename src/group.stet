// Who is coming to lunch today. There's one list for the office, and anyone may tick anyone.
import calls
import time
import extra/text_order
import server/backend { Now, Tx, User }
import ./rows
import ./state { State }

pub data Coworker { key id: Text, name: Text, is_me: Bool, is_coming: Bool }
pub data Roster { day: time.Date, coworkers: List<Coworker> }

// Returns everyone who can be ticked, with their ids, in the order of their names.
fn everyone(db: State) -> List<(Text, rows.Person)> {
  var current = db.people.all().to_list().filter(((_, person)) => not person.has_left)
  text_order.sort_by(edit current, ((_, person)) => person.name)
  current
}

// Returns the ids of those who are coming, in the order of their names.
pub fn coming_on(db: State, day: time.Date) -> List<Text> {
  everyone(db).map(((id, _)) => id).filter(id => db.ticks.get(id) == day)
}

export query roster(user: User, db: State, now: Now) -> Roster {
  day = db.day_at(now)
  coworkers = everyone(db).map(((id, person)) => {
    Coworker { id, name: person.name, is_me: id == user.id, is_coming: db.ticks.get(id) == day }
  })

  Roster { day, coworkers }
}

// This changes only the people that it names, so two coworkers can tick at once.
export mutation set_coming(
  edit db: State,
  edit tx: Tx,
  day: time.Date,
  person_ids: List<Text>,
  is_coming: Bool,
) {
  check_is_today(db, tx.now, day)
  for id in person_ids {
    if not is_coming {
      db.ticks.remove(id)
    } else if db.works_here(id) {
      db.ticks.put(id, day)
    } else {
      fail calls.invalid("Someone that you ticked is no longer in the office. Try again.")
    }
  }
}

// A call says which day its screen was showing, in case that was left open overnight.
pub fn check_is_today(db: State, now: Moment, day: time.Date) {
  if day != db.day_at(now) {
    fail calls.invalid("That was another day's lunch. Look at today's, and try again.")
  }
}
