// Asks each person how the dishes were that they ordered lately. No export here takes a person's
// id, so none can reach another's questions.
import calls
import time
import server/backend { Now, Tx, User }
import ./dishes
import ./restaurants
import ./state { State }

// `day` is the latest on which they had the dish.
pub data Question { key dish_id: Text, dish: Text, restaurant: Text, day: time.Date }

// Today, and the six days before.
const days_asked_about = 7

// Gives the latest first.
export query mine(user: User, db: State, now: Now) -> List<Question> {
  today = db.day_at(now)
  var questions = List<Question>()
  for days_ago in 0..days_asked_about {
    day = today.plus_days(-days_ago) else break
    dish_id = db.orders.get(day)?.order.dish_for(user.id)?.id else continue
    if is_answered(db, user.id, dish_id, day) or questions.any(it => it.dish_id == dish_id) {
      continue
    }

    dish = dishes.find(db, dish_id)
    restaurant = restaurants.saved_row(db, dish.restaurant_id)
    questions.push(Question { dish_id, dish: dish.name, restaurant: restaurant.name, day })
  }

  questions
}

// `day` is the question's, so that skipping Monday's on Tuesday doesn't skip Tuesday's as well.
export mutation skip(edit db: State, edit tx: Tx, dish_id: Text, day: time.Date) {
  _ = dishes.find(db, dish_id)
  if day > db.day_at(tx.now) { fail calls.invalid("That lunch hasn't happened yet.") }
  if not has_skipped(db, tx.user_id, dish_id, day) { db.skips.put((dish_id, tx.user_id), day) }
}

fn is_answered(db: State, person_id: Str, dish_id: Str, day: time.Date) -> Bool {
  db.ratings.has((dish_id, person_id)) or has_skipped(db, person_id, dish_id, day)
}

fn has_skipped(db: State, person_id: Str, dish_id: Str, day: time.Date) -> Bool {
  db.skips.get((dish_id, person_id)) is some(skipped) and day <= skipped
}
