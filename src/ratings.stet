// A person's own ratings. No export here takes a person's id, so nobody can reach another's.
import server/backend { Tx }
import ./dishes
import ./rows { Rating, Stars }
import ./state { State }

// A dish that's off the menu can be rated too, since it may have gone just after it was eaten.
export mutation rate(edit db: State, edit tx: Tx, dish_id: Text, stars: Stars?) {
  _ = dishes.find(db, dish_id)
  if stars is some(given) {
    db.ratings.put((dish_id, tx.user_id), Rating { stars: given, rated_at: tx.now })
  } else {
    db.ratings.remove((dish_id, tx.user_id))
  }
}
