// Asks each person how the dishes were that they ordered lately. No export here takes a person's
// id, so none can reach another's questions.
import calls
import time
import server/backend { Now, Tx, User }
import ./dishes
import ./restaurants
import ./state { State }

// `day` is the latest on which they had the dish.
pub data Question { key dish_id: Text, dish: Text, restaurant: Text, day: time.Date }

// Today, and the six days before.
const days_asked_about = 7

// Gives the latest first.
export query mine(user: User, db: State, now: Now) -> List<Question> {
  claim if succeeds { are_true_questions(db, user.id, db.day_at(now), 7, result) }

  // The harm to rule out: someone is asked about what another person ate, or what they've rated.
  claim if succeeds {
    every question in result {
      db.orders.row(question.day) is some(placed)
        and placed.order.lines.any(
          line => line.person_id == user.id and line.dish?.id == question.dish_id
        )
        and db.ratings.row((question.dish_id, user.id)) is none
    }
  }

  today = db.day_at(now)
  var questions = List<Question>()
  for days_ago in 0..days_asked_about {
    invariant every it in questions { age(it.day, today) < days_ago }
    invariant are_true_questions(db, user.id, today, days_ago, questions)

    day = today.plus_days(-days_ago) else break
    dish_id = db.orders.get(day)?.order.dish_for(user.id)?.id else continue
    if is_answered(db, user.id, dish_id, day) or questions.any(it => it.dish_id == dish_id) {
      continue
    }

    dish = dishes.find(db, dish_id)
    restaurant = restaurants.find(db, dish.restaurant_id)
    questions.push(Question { dish_id, dish: dish.name, restaurant: restaurant.name, day })
  }

  questions
}

// `day` is the question's, so that skipping Monday's on Tuesday doesn't skip Tuesday's as well.
export mutation skip(edit db: State, edit tx: Tx, dish_id: Text, day: time.Date) {
  claim identical(db.ratings, old db.ratings)

  _ = dishes.find(db, dish_id)
  if day > db.day_at(tx.now) { fail calls.invalid("That lunch hasn't happened yet.") }
  if not has_skipped(db, tx.user_id, dish_id, day) { db.skips.put((dish_id, tx.user_id), day) }
}

fn is_answered(db: State, person_id: Str, dish_id: Str, day: time.Date) -> Bool {
  db.ratings.has((dish_id, person_id)) or has_skipped(db, person_id, dish_id, day)
}

fn has_skipped(db: State, person_id: Str, dish_id: Str, day: time.Date) -> Bool {
  db.skips.get((dish_id, person_id)) is some(skipped) and day <= skipped
}

// ## What the claims mean

// It has each dish that's due from that many days, ending today. Each comes once, latest first.
spec fn are_true_questions(
  db: State,
  person_id: Str,
  today: time.Date,
  days: Int,
  asked: [Question],
) -> Bool {
  asked.all_distinct(it => it.dish_id)
    and (every it in asked {
      0 <= age(it.day, today) < days and is_due(db, person_id, it.dish_id, it.day)
    })
    and (every day: time.Date {
      every dish_id: Text {
        if 0 <= age(day, today) < days and is_due(db, person_id, dish_id, day) {
          any it in asked {
            it.dish_id == dish_id and age(it.day, today) <= age(day, today)
          }
        }
      }
    })
    and every i in 1..asked.size { age(asked[i - 1].day, today) < age(asked[i].day, today) }
}

spec fn age(day: time.Date, today: time.Date) -> Int {
  Int(today.day_number()) - Int(day.day_number())
}

// It was theirs in that day's order, and they've neither rated it nor skipped it since.
spec fn is_due(db: State, person_id: Str, dish_id: Str, day: time.Date) -> Bool {
  db.orders.row(day)?.order.dish_for(person_id)?.id == dish_id
    and db.ratings.row((dish_id, person_id)) is none
    and (db.skips.row((dish_id, person_id)) is not some(skipped) or skipped < day)
}
