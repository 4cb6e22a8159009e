// Who is coming to lunch today. There's one list for the office, and anyone may tick anyone.
import calls
import time
import extra/text_order
import server/backend { Now, Tx, User }
import ./rows
import ./state { State }

pub data Coworker { key id: Text, name: Text, is_me: Bool, is_coming: Bool }
pub data Roster { day: time.Date, coworkers: List<Coworker> }

// Returns everyone who can be ticked, with their ids, in the order of their names.
fn everyone(db: State) -> List<(Text, rows.Person)> {
  claim result.all_distinct(entry => entry.0)
  claim every entry in result { db.people.row(entry.0) == entry.1 and not entry.1.has_left }
  claim every id: Text {
    if is_in_office(db, id) {
      any entry in result { entry.0 == id }
    }
  }

  current = db.people.all().to_list().filter(((_, person)) => not person.has_left)

  // Unlike text_order.sort_by, this sort is known to the prover to keep every item.
  current.sorted_by(((_, person)) => text_order.sort_key(person.name))
}

// Returns the ids of those who are coming, in the order of their names.
pub fn coming_on(db: State, day: time.Date) -> List<Text> {
  claim is_group_on(db, day, result)

  everyone(db).map(((id, _)) => id).filter(id => db.ticks.get(id) == day)
}

export query roster(user: User, db: State, now: Now) -> Roster {
  claim succeeds and result.day == db.day_at(now) and is_true_roster(db, result)

  day = db.day_at(now)
  coworkers = everyone(db).map(((id, person)) => {
    Coworker { id, name: person.name, is_me: id == user.id, is_coming: db.ticks.get(id) == day }
  })

  Roster { day, coworkers }
}

// This changes only the people that it names, so two coworkers can tick at once.
export mutation set_coming(
  edit db: State,
  edit tx: Tx,
  day: time.Date,
  person_ids: List<Text>,
  is_coming: Bool,
) {
  spec are_all_here = every id in person_ids { is_in_office(old db, id) }
  claim succeeds == (day == old db.day_at(tx.now) and (are_all_here or not is_coming))
  claim if succeeds {
    every id: Text {
      is_going(db, id, day)
        == if person_ids.has(id) { is_coming } else { is_going(old db, id, day) }
    }
  }

  check_is_today(db, tx.now, day)
  for id in person_ids {
    if not is_coming {
      db.untick(id)
    } else if db.works_here(id) {
      db.ticks.put(id, day)
    } else {
      fail calls.invalid("Someone that you ticked is no longer in the office. Try again.")
    }
  }
}

// A call says which day its screen was showing, in case that was left open overnight.
pub fn check_is_today(db: State, now: Moment, day: time.Date) {
  if day != db.day_at(now) {
    fail calls.invalid("That was another day's lunch. Look at today's, and try again.")
  }
}

// ## What the claims mean

spec fn is_in_office(db: State, person_id: Str) -> Bool {
  db.people.row(person_id) is some(person) and not person.has_left
}

pub spec fn is_going(db: State, person_id: Str, day: time.Date) -> Bool {
  is_in_office(db, person_id) and db.ticks.row(person_id) == day
}

// The list has everyone who is going, once each, and nobody else.
pub spec fn is_group_on(db: State, day: time.Date, ids: [Text]) -> Bool {
  ids.all_distinct(id => id) and every id: Text { ids.has(id) == is_going(db, id, day) }
}

// It has everyone in the office once, under their own name, and ticks just those who are going.
spec fn is_true_roster(db: State, shown: Roster) -> Bool {
  shown.coworkers.all_distinct(it => it.id)
    and (every id: Text {
      shown.coworkers.any(it => it.id == id) == is_in_office(db, id)
    })
    and (every it in shown.coworkers { db.people.row(it.id)?.name == it.name })
    and (every it in shown.coworkers { it.is_coming == is_going(db, it.id, shown.day) })
}
