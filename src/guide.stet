// The menus, with what everyone thinks of each dish.
import extra/text_order
import server/backend { User }
import ./account
import ./dishes { Dish }
import ./ranking
import ./restaurants { Place }
import ./rows { Remark, Stars }
import ./state { State }

pub data Opinion { key person_id: Text, name: Text, stars: Stars }

// `opinions` has everyone's rating, including the viewer's, with the highest first.
pub data RatedDish {
  dish: Dish,
  my_stars: Stars?,
  my_note: Remark,
  opinions: List<Opinion>,
  was_ordered: Bool,
}

pub data ShownFavorite { dish: Text, stars: Stars }

// A restaurant as the viewer knows it. `served` names its dishes, and `rated_count` is among those.
pub data Overview { place: Place, served: List<Text>, rated_count: Int, favorite: ShownFavorite? }

export query overviews(user: User, db: State) -> List<Overview> {
  restaurants.all(db).map(place => {
    served = db.dishes_at(place.id).filter(((_, dish)) => dish.is_served)
    Overview {
      place,
      served: served.map(((_, dish)) => Text(dish.name)),
      rated_count: served.count(((id, _)) => db.ratings.has((id, user.id))),
      favorite: ranking.favorite(db, place.id, user.id).map(best => {
        ShownFavorite { dish: dishes.find(db, best.dish_id).name, stars: best.stars }
      }),
    }
  })
}

// Gives a restaurant's dishes in the order of their names, including those that are off the menu.
export query menu(user: User, db: State, restaurant_id: Text) -> List<RatedDish> {
  var listed = db.dishes_at(restaurant_id).map(((id, dish)) => RatedDish {
    dish: Dish(id, dish),
    my_stars: db.ratings.get((id, user.id))?.stars,
    my_note: db.own_note(user, id),
    opinions: opinions_of(db, id),
    was_ordered: db.is_in_a_placed_order(id),
  })

  text_order.sort_by(edit listed, rated => rated.dish.details.name)
  listed
}

fn opinions_of(db: State, dish_id: Str) -> List<Opinion> {
  opinions = db.ratings.all().under(dish_id).map(row => {
    (_, person_id) = row.key()
    Opinion { person_id, name: account.name_of(db, person_id), stars: row.value().stars }
  })

  opinions.sorted_by(opinion => (-opinion.stars, text_order.sort_key(opinion.name)))
}
