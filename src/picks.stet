// The dish that each person has picked for today, in place of their favorite. No export here takes
// a person's id, so none can pick for another.
import calls
import time
import server/backend { Tx }
import ./dishes
import ./group
import ./orders
import ./rows { Pick }
import ./state { State }

// Passing none clears the caller's pick.
export mutation set(edit db: State, edit tx: Tx, day: time.Date, dish_id: Text?) {
  group.check_is_today(db, tx.now, day)
  orders.check_not_placed(db, day)
  id = dish_id else return db.picks.remove(tx.user_id)
  if db.ticks.get(tx.user_id) != day { fail calls.invalid("Tick yourself as coming first.") }

  dish = dishes.find(db, id)
  if db.lunches.get(day)?.restaurant_id != dish.restaurant_id {
    fail calls.invalid("{dish.name} isn't from the place that's chosen for today.")
  }

  if not dish.is_served { fail calls.invalid("{dish.name} is off the menu.") }
  db.picks.put(tx.user_id, Pick { day, dish_id: id })
}

// For a dish that's being taken off the menu or deleted.
pub fn drop_dish(edit db: State, dish_id: Str) {
  for (person_id, pick) in db.picks.all().to_list() {
    if pick.dish_id == dish_id { db.picks.put(person_id, Pick { ..pick, dish_id: none }) }
  }
}
