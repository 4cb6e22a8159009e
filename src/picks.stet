// The dish that each person has picked for today, in place of their favorite. No export here takes
// a person's id, so none can pick for another.
import calls
import time
import server/backend { Tx }
import server/store { Table }
import ./dishes
import ./group
import ./orders
import ./rows { Pick }
import ./state { State }

// Passing none clears the caller's pick.
export mutation set(edit db: State, edit tx: Tx, day: time.Date, dish_id: Text?) {
  spec is_open = day == old db.day_at(tx.now) and (old db).orders.row(day) is none
  spec is_possible = if dish_id is some(id) {
    may_pick(old db, day, old tx.user_id, id)
  } else {
    true
  }

  claim succeeds == (is_open and is_possible)
  claim if succeeds {
    db.picks.row(old tx.user_id) == dish_id.map(id => Pick { day, dish_id: id })
      and db.picks.differs_only_at(old db.picks, old tx.user_id)
  }

  // The harm to rule out: a pick changes a rating, or anything else that the ranking goes by.
  claim identical(db.ratings, old db.ratings)
    and identical(db.dishes, old db.dishes)
    and identical(db.restaurants, old db.restaurants)
    and identical(db.people, old db.people)
    and identical(db.ticks, old db.ticks)
    and db.time_zone == old db.time_zone

  group.check_is_today(db, tx.now, day)
  orders.check_not_placed(db, day)
  id = dish_id else return db.picks.remove(tx.user_id)
  if db.ticks.get(tx.user_id) != day { fail calls.invalid("Tick yourself as coming first.") }

  dish = dishes.find(db, id)
  if db.lunches.get(day)?.restaurant_id != dish.restaurant_id {
    fail calls.invalid("{dish.name} isn't from the place that's chosen for today.")
  }

  if not dish.is_served { fail calls.invalid("{dish.name} is off the menu.") }
  db.picks.put(tx.user_id, Pick { day, dish_id: id })
}

// For a dish that's being taken off the menu or deleted.
pub fn drop_dish(edit picks: Table<Text, Pick>, dish_id: Str) {
  claim every id: Text {
    picks.row(id) == (old picks).row(id).map(was => {
      if was.dish_id == dish_id { Pick { ..was, dish_id: none } } else { was }
    })
  }

  for (person_id, pick) in picks.all().to_list() {
    if pick.dish_id == dish_id { picks.put(person_id, Pick { ..pick, dish_id: none }) }
  }
}

// ## What the claims mean

// They're ticked, and that day's place serves the dish.
spec fn may_pick(db: State, day: time.Date, person_id: Str, dish_id: Str) -> Bool {
  db.ticks.row(person_id) == day
    and db.dishes.row(dish_id) is some(dish)
    and dish.is_served
    and db.lunches.row(day)?.restaurant_id == dish.restaurant_id
}
