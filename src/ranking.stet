// Finds the places where the worst-served person in a group eats best. The claims here are the
// promises in NOTES.md, and they're stated about the saved rows themselves.
import time
import extra/text_order
import ./rows { Restaurant, Stars }
import ./state { State }

// The dish that someone likes best at a place.
pub data Favorite { person_id: Text, dish_id: Text, stars: Stars }

// `lowest` is what the worst-served person thinks of their favorite.
pub data Meal { restaurant_id: Text, lowest: Stars, favorites: List<Favorite> }

// `missing` has the ids of the people who have nothing to order at this place.
pub data Gap { restaurant_id: Text, missing: List<Text> }

// Returns the meal that the group would have at each place that can be ranked, best first.
pub fn rank(db: State, day: time.Date, group: [Text]) -> List<Meal> {
  claim every meal in result { is_best_meal(db, group, meal) }
  claim every meal in result { is_open(db, meal.restaurant_id, day) }
  claim result.all_distinct(meal => meal.restaurant_id)

  claim every i in 0..result.size {
    every j in i..result.size { result[i].lowest >= result[j].lowest }
  }

  // The harm to rule out: someone gets to the counter, and there's nothing there for them.
  claim every meal in result {
    every i in 0..group.size {
      meal.favorites.get(i) is some(best)
        and db.ratings.row((best.dish_id, group[i])) is not none
        and db.dishes.row(best.dish_id) is some(dish)
        and dish.is_served
        and dish.restaurant_id == meal.restaurant_id
    }
  }

  // No open place is left out if everyone could eat there.
  claim every id: Text {
    if is_open(db, id, day) and can_feed(db, id, group) {
      any meal in result { meal.restaurant_id == id }
    }
  }

  var meals = List<Meal>()
  open = open_places(db, day)
  for done, id in open {
    invariant meals.all_distinct(meal => meal.restaurant_id)
    invariant every meal in meals { open[..done].has(meal.restaurant_id) }
    invariant every i in 0..done {
      if can_feed(db, open[i], group) {
        any meal in meals { meal.restaurant_id == open[i] }
      }
    }

    if meal_at(db, id, group) is some(meal) { meals.push(meal) }
  }

  best_first(db, meals)
}

// Returns the open places that can't be ranked, starting with those that lack the fewest people.
pub fn gaps(db: State, day: time.Date, group: [Text]) -> List<Gap> {
  claim result.all_distinct(gap => gap.restaurant_id)
  claim every gap in result {
    is_open(db, gap.restaurant_id, day) and not gap.missing.is_empty()
  }

  claim every gap in result {
    gap.missing == group.filter(person_id => not has_a_choice(db, gap.restaurant_id, person_id))
  }

  // Together with `rank`, this accounts for every open place.
  claim every id: Text {
    if is_open(db, id, day) and group.size > 0 and not can_feed(db, id, group) {
      any gap in result { gap.restaurant_id == id }
    }
  }

  var found = List<Gap>()
  open = open_places(db, day)
  for done, restaurant_id in open {
    invariant every i in 0..done {
      if group.size > 0 and not can_feed(db, open[i], group) {
        any gap in found { gap.restaurant_id == open[i] }
      }
    }

    missing = group.filter(person_id => favorite(db, restaurant_id, person_id) is none)
    if not missing.is_empty() { found.push(Gap { restaurant_id, missing }) }
  }

  found.sort_by(gap => gap.missing.size)
  found
}

fn open_places(db: State, day: time.Date) -> List<Text> {
  claim every id: Text { result.has(id) == is_open(db, id, day) }
  claim result.all_distinct(id => id)

  db.restaurants.all().keys().filter(id => db.restaurants.get(id)?.is_open_on(day) == true)
}

fn best_first(db: State, meals: [Meal]) -> List<Meal> {
  claim is_permutation(result, meals)
  claim every i in 0..result.size {
    every j in i..result.size { result[i].lowest >= result[j].lowest }
  }

  // Sorts are stable, so the first one only settles the second one's ties.
  meals.sorted_by(meal => tie_break(db, meal)).sorted_by(meal => -meal.lowest)
}

// Compares the next worst-served person, and so on up, and then the walk and the name.
fn tie_break(db: State, meal: Meal) -> (List<Int>, Int, Text) {
  restaurant = db.restaurants.get(meal.restaurant_id) else panic("rank has just found it")
  worst_first = meal.favorites.map(best => best.stars).sorted()
  (worst_first.map(stars => -stars), restaurant.walk_minutes, text_order.sort_key(restaurant.name))
}

// Returns none if the group is empty, or if someone in it has nothing to order here.
fn meal_at(db: State, restaurant_id: Str, group: [Text]) -> Meal? {
  claim (result is not none) == can_feed(db, restaurant_id, group)
  claim if result is some(meal) {
    meal.restaurant_id == restaurant_id and is_best_meal(db, group, meal)
  }

  var favorites = List<Favorite>()
  for person_id in group { favorites.push(try favorite(db, restaurant_id, person_id)) }
  worst = try favorites.min_by(best => best.stars)
  Meal { restaurant_id, lowest: worst.stars, favorites }
}

// Returns the dish that someone likes best among those that are still served. Of several that they
// like as much, it's the one that they rated last.
pub fn favorite(db: State, restaurant_id: Str, person_id: Str) -> Favorite? {
  claim (result is not none) == has_a_choice(db, restaurant_id, person_id)
  claim if result is some(best) {
    best.person_id == person_id and is_true_favorite(db, restaurant_id, best)
  }

  claim if result is some(best) { is_latest_of_equals(db, restaurant_id, best) }

  dish_ids = db.dishes.all_with_key(it => it.restaurant, restaurant_id).keys()
  prove every id: Text {
    dish_ids.has(id) == (db.dishes.row(id)?.restaurant_id == restaurant_id)
  }

  choices =
    dish_ids.filter(id => db.ratings.has((id, person_id)) and db.dishes.get(id)?.is_served == true)
  prove every id: Text {
    choices.has(id) == (counted_stars(db, restaurant_id, person_id, id) is not none)
  }

  dish_id = try choices.max_by(id => preference(db, person_id, id))
  Favorite { person_id, dish_id, stars: preference(db, person_id, dish_id).0 }
}

fn preference(db: State, person_id: Str, dish_id: Str) -> (Stars, Moment) {
  rating = db.ratings.get((dish_id, person_id)) else panic("only rated dishes are compared")
  (rating.stars, rating.rated_at)
}

// ## What the claims mean

pub spec fn is_open(db: State, restaurant_id: Str, day: time.Date) -> Bool {
  db.restaurants.row(restaurant_id)?.serves_lunch_on(day) == true
}

// A person's stars for a dish, if they've rated it and this restaurant still serves it.
pub spec fn counted_stars(db: State, restaurant_id: Str, person_id: Str, dish_id: Str) -> Stars? {
  dish = try db.dishes.row(dish_id)
  if dish.restaurant_id != restaurant_id or not dish.is_served { return none }
  db.ratings.row((dish_id, person_id))?.stars
}

pub spec fn has_a_choice(db: State, restaurant_id: Str, person_id: Str) -> Bool {
  any dish_id: Text {
    counted_stars(db, restaurant_id, person_id, dish_id) is not none
  }
}

pub spec fn can_feed(db: State, restaurant_id: Str, group: [Text]) -> Bool {
  group.size > 0 and every person_id in group { has_a_choice(db, restaurant_id, person_id) }
}

// The dish is served here, the stars are the person's own, and they like nothing here better.
pub spec fn is_true_favorite(db: State, restaurant_id: Str, best: Favorite) -> Bool {
  counted_stars(db, restaurant_id, best.person_id, best.dish_id) == best.stars
    and every dish_id: Text {
      (counted_stars(db, restaurant_id, best.person_id, dish_id) else 0) <= best.stars
    }
}

spec fn is_latest_of_equals(db: State, restaurant_id: Str, best: Favorite) -> Bool {
  every dish_id: Text {
    if counted_stars(db, restaurant_id, best.person_id, dish_id) == best.stars {
      db.ratings.row((dish_id, best.person_id)) is some(other)
        and db.ratings.row((best.dish_id, best.person_id)) is some(chosen)
        and other.rated_at <= chosen.rated_at
    }
  }
}

// Everyone has their favorite, and `lowest` is the worst of those.
pub spec fn is_best_meal(db: State, group: [Text], meal: Meal) -> Bool {
  meal.favorites.map(best => best.person_id) == group
    and (every best in meal.favorites { is_true_favorite(db, meal.restaurant_id, best) })
    and (every best in meal.favorites { best.stars >= meal.lowest })
    and (any best in meal.favorites { best.stars == meal.lowest })
}
