// Where the group has decided to go. The ranking only advises, so any open place can be chosen.
import calls { Seen }
import time
import server/backend { Now, Tx, User }
import ./account
import ./group
import ./orders { ShownPlacedOrder }
import ./ranking
import ./restaurants { Place }
import ./rows
import ./state { State }

// What someone has to have seen before they change the day's choice.
pub data Decision { day: time.Date, restaurant_id: Text?, is_ordered: Bool = false }

pub data Lunch { key day: time.Date, place: Place, chosen_by: Text, placed: ShownPlacedOrder? }

// `recent` has the lunches before today's, latest first.
pub data Plans { decision: Decision, today: Lunch?, recent: List<Lunch> }

const recent_count = 5

export query plans(user: User, db: State, now: Now) -> Plans {
  day = db.day_at(now)
  earlier = db.lunches.all().before(day).reversed().limit(recent_count).to_list()
  Plans {
    decision: decision_on(db, day),
    today: db.lunches.get(day).map(saved => describe(db, user, day, saved)),
    recent: earlier.map(((earlier_day, saved)) => describe(db, user, earlier_day, saved)),
  }
}

// Passing none takes back the day's choice.
export mutation choose(edit db: State, edit tx: Tx, seen: Seen<Decision>, restaurant_id: Text?) {
  spec planned = (old db).lunches.row(seen.value.day)?.restaurant_id
  spec is_today = seen.value.day == old db.day_at(tx.now)
  spec is_possible = if restaurant_id is some(id) {
    ranking.is_open(old db, id, seen.value.day)
  } else {
    true
  }

  spec is_ordered = (old db).orders.row(seen.value.day) is not none
  spec has_seen_it = planned == seen.value.restaurant_id and is_ordered == seen.value.is_ordered
  spec may_change = has_seen_it and not is_ordered
  claim succeeds == (is_today and (planned == restaurant_id or (may_change and is_possible)))
  claim if succeeds {
    db.lunches.row(seen.value.day)?.restaurant_id == restaurant_id
  }

  // The harm to rule out: the plan is changed by someone who hasn't seen it.
  claim if planned != seen.value.restaurant_id { identical(db.lunches, old db.lunches) }

  day = seen.value.day
  group.check_is_today(db, tx.now, day)
  current = decision_on(db, day)
  if current.restaurant_id == restaurant_id { return }
  orders.check_not_placed(db, day)
  seen.check_unchanged(
    current,
    message: "Someone has just changed the plan. Have a look, and try again.",
  )

  db.picks.clear()
  id = restaurant_id else return db.lunches.remove(day)
  restaurant = restaurants.find(db, id)
  if not restaurant.is_open_on(day) { fail calls.invalid("{restaurant.name} is closed today.") }
  db.lunches.put(day, rows.Lunch { restaurant_id: id, chosen_by: tx.user_id })
}

fn decision_on(db: State, day: time.Date) -> Decision {
  Decision {
    day,
    restaurant_id: db.lunches.get(day)?.restaurant_id,
    is_ordered: db.orders.has(day),
  }
}

fn describe(db: State, user: User, day: time.Date, saved: rows.Lunch) -> Lunch {
  Lunch {
    day,
    place: restaurants.describe(db, saved.restaurant_id),
    chosen_by: account.name_of(db, saved.chosen_by),
    placed: orders.placed_on(db, user, day),
  }
}
