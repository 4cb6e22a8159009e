// A picture that helps people spot a restaurant, guessed from its kind of food.
import text_search
import ../../src/restaurants { Details }

// The first picture that has one of its words in the text is used.
const pictures: [(Str, Str)] = [
  ("🍕", "pizz"),
  ("🍔", "burger diner american"),
  ("🍣", "sushi japan poke"),
  ("🍜", "thai noodle ramen vietnam"),
  ("🥟", "chinese dumpling sichuan"),
  ("🍲", "korea soup ethiopia"),
  ("🍛", "india curry nepal"),
  ("🌮", "mexic taco burrito"),
  ("🍝", "italia pasta"),
  ("🥙", "leban greek turk kebab falafel mediterr"),
  ("🍖", "barbecue bbq grill steak"),
  ("🥗", "salad vegan vegetarian"),
  ("🥪", "deli sandwich"),
  ("🥐", "french bakery cafe"),
  ("🐟", "fish seafood"),
  ("🍗", "chicken"),
]

fn picture_for(cuisine: Str) -> Text {
  for (picture, words) in pictures {
    if words.split(' ').list().any(word => text_search.contains(cuisine, word)) { return picture }
  }

  "🍽️"
}

expect picture_for("Italian pizzeria") == "🍕"
expect picture_for("Café") == "🥐"
expect picture_for("") == "🍽️"

pub view FoodTile(details: Details) {
  <span class="tile" aria-hidden="true">{picture_for(details.cuisine)}</span>
}
