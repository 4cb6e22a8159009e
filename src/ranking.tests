import ./rows { Dish, Rating, Weekday }
import ./state { empty_state }

const monday = time.Date.parse("2027-03-01") else never
const trio: List<Text> = ["ann", "bo", "cy"]

// Adds a dish, and its restaurant if that's new. `stars` are Ann's, Bo's and Cy's, with 0 for none.
fn serve(edit db: State, place: Str, dish: Str, stars: [Int], is_served: Bool = true) {
  if not db.restaurants.has(place) {
    db.restaurants.insert(place, Restaurant { name: place, walk_minutes: 5 })
  }

  db.dishes.insert(dish, Dish { restaurant_id: place, name: dish, is_served })
  rated_at = Moment.epoch() + 1s * db.dishes.size()
  for i, given in stars {
    if given > 0 {
      db.ratings.insert((dish, trio[i]), Rating { stars: given, rated_at })
    }
  }
}

fn ranked(db: State, group: [Text] = trio, day: time.Date = monday) -> List<Text> {
  rank(db, day, group).map(meal => "{meal.restaurant_id} {meal.lowest}")
}

test "the worst-served person decides, and not the average" {
  var db = empty_state()
  serve(edit db, "Grill", "steak", [5, 5, 2])
  serve(edit db, "Deli", "soup", [3, 3, 3])
  expect ranked(db) == ["Deli 3", "Grill 2"]
  expect ranked(db, group: ["ann", "bo"]) == ["Grill 5", "Deli 3"]
  expect ranked(db, group: []).is_empty()
}

test "each person orders their own favorite, and the latest of equals" {
  var db = empty_state()
  serve(edit db, "Deli", "soup", [5, 1, 4])
  serve(edit db, "Deli", "wrap", [1, 5, 4])
  serve(edit db, "Deli", "pie", [1, 1, 3])
  expect rank(db, monday, trio)[0].favorites.map(best => best.dish_id) == ["soup", "wrap", "wrap"]
  expect ranked(db) == ["Deli 4"]
}

test "a dish that's off the menu counts for nothing" {
  var db = empty_state()
  serve(edit db, "Deli", "pie", [5, 5, 5], is_served: false)
  serve(edit db, "Deli", "soup", [2, 3, 0])
  expect ranked(db).is_empty()
  expect gaps(db, monday, trio) == [Gap { restaurant_id: "Deli", missing: ["cy"] }]
  expect ranked(db, group: ["ann", "bo"]) == ["Deli 2"]
}

test "a tie goes to the next worst-served person, then the shorter walk, then the name" {
  var db = empty_state()
  serve(edit db, "Grill", "steak", [3, 3, 5])
  for place in ["Cafe", "bar", "Near"] { serve(edit db, place, "{place} soup", [4, 3, 4]) }
  db.restaurants.put("Grill", Restaurant { name: "Grill", walk_minutes: 0 })
  db.restaurants.put("Near", Restaurant { name: "Near", walk_minutes: 1 })
  expect ranked(db) == ["Near 3", "bar 3", "Cafe 3", "Grill 3"]
}

test "a place isn't ranked while it's closed" {
  var db = empty_state()
  db.restaurants.put("Deli", Restaurant { name: "Deli", walk_minutes: 5, closed_on: [:monday] })
  db.restaurants.put("Grill", Restaurant { name: "Grill", walk_minutes: 5, is_shut: true })
  serve(edit db, "Deli", "soup", [3, 3, 3])
  serve(edit db, "Grill", "steak", [5, 5, 5])
  expect ranked(db).is_empty()
  expect ranked(db, day: monday.plus_days(each(1..7)) else never) == ["Deli 3"]
}

// These are from a calendar. They include a leap day, a year's end, and dates far off either way.
const known_days: List<(Text, Weekday)> = [
  ("2027-03-01", :monday),
  ("2028-02-29", :tuesday),
  ("1969-12-31", :wednesday),
  ("2026-12-31", :thursday),
  ("2027-01-01", :friday),
  ("2400-01-01", :saturday),
  ("2100-02-28", :sunday),
]

test "a closing day keeps a place out of both lists on that weekday, and on no other" {
  (closed, (date, weekday)) = (Weekday.all[each(0..7)], known_days[each(0..7)])
  var db = empty_state()
  for name in ["Deli", "Grill"] {
    db.restaurants.put(name, Restaurant { name, walk_minutes: 5, closed_on: [closed] })
  }

  serve(edit db, "Deli", "soup", [3, 3, 3])
  day = time.Date.parse(date) else never
  listed = if closed == weekday { 0 } else { 1 }
  expect rank(db, day, trio).size == listed and gaps(db, day, trio).size == listed
}

type Given = Int where 0 <= it <= 5
data DrawnDish { place: Given, stars: [Given; 3], is_served: Bool }

test "the ranking matches a plain model" (drawn: List<DrawnDish>) {
  var db = empty_state(), best = List.filled(6, List.filled(3, 0))
  for i, dish in drawn {
    serve(
      edit db,
      "{dish.place}",
      "dish {i}",
      dish.stars.map(it => Int(it)),
      is_served: dish.is_served,
    )
    for person, stars in dish.stars {
      if dish.is_served and stars > best[dish.place][person] { best[dish.place][person] = stars }
    }
  }

  // As the digits of a number, from the worst-served up, the favorites compare as they should.
  var expected = List<(Int, Text)>()
  for place, favorites in best {
    [low, middle, high] = favorites.sorted() else never
    if low > 0 {
      expected.push((-(low * 100 + middle * 10 + high), "{place} {low}"))
    }
  }

  expect ranked(db) == expected.sorted().map(((_, line)) => line)
}
