// A person's own ratings and notes. No export here takes a person's id, so none can reach
// another's.
import calls { Edit }
import fields
import extra/text_order
import server/backend { Tx, User }
import ./dishes
import ./ranking
import ./restaurants
import ./rows { Rating, Remark, Stars }
import ./state { State }

// `is_favorite` says that this is what they'd order at that restaurant.
pub data OwnRating {
  dish_id: Text,
  dish: Text,
  restaurant_id: Text,
  restaurant: Text,
  stars: Stars,
  rated_at: Moment,
  note: Text,
  is_served: Bool,
  is_favorite: Bool,
}

pub OwnRating is fields.Fields

export query mine(user: User, db: State) -> List<OwnRating> {
  var rated = List<OwnRating>()
  for place in restaurants.all(db) {
    favorite_id = ranking.favorite(db, place.id, user.id)?.dish_id
    for (dish_id, dish) in db.dishes_at(place.id) {
      rating = db.ratings.get((dish_id, user.id)) else continue
      rated.push(OwnRating {
        dish_id,
        dish: dish.name,
        restaurant_id: place.id,
        restaurant: place.details.name,
        stars: rating.stars,
        rated_at: rating.rated_at,
        note: db.own_note(user, dish_id),
        is_served: dish.is_served,
        is_favorite: favorite_id == dish_id,
      })
    }
  }

  text_order.sort_by(edit rated, rating => rating.dish)
  rated
}

// A dish that's off the menu can be rated too, since it may have gone just after it was eaten.
export mutation rate(edit db: State, edit tx: Tx, dish_id: Text, stars: Stars?) {
  spec key = (dish_id, old tx.user_id)
  claim succeeds == ((old db).dishes.row(dish_id) is not none)
  claim if succeeds {
    db.ratings.row(key)?.stars == stars and db.ratings.differs_only_at(old db.ratings, key)
  }

  _ = dishes.find(db, dish_id)
  if stars is some(given) {
    db.ratings.put((dish_id, tx.user_id), Rating { stars: given, rated_at: tx.now })
  } else {
    db.ratings.remove((dish_id, tx.user_id))
  }
}

// A blank note is removed.
export mutation set_note(user: User, edit db: State, dish_id: Text, note: Edit<Remark>) -> Remark {
  _ = dishes.find(db, dish_id)
  db.set_own_note(user, dish_id, note.over(db.own_note(user, dish_id)))
  db.own_note(user, dish_id)
}
