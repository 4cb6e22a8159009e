// Stars to read, and stars to press.
import icons { Icon }
import locale
import ../../src/guide { Opinion }
import ../../src/ratings
import ../../src/rows { Stars }

pub const scale: [Stars] = [1, 2, 3, 4, 5]

// These words keep one person's three stars comparable with another's.
pub table meaning(stars: Stars) -> Str {
  1 => "Never again"
  2 => "If I must"
  3 => "Fine"
  4 => "Really good"
  5 => "Love it"
}

// A group is warned about a place where someone's favorite is poor.
pub fn is_poor(stars: Stars) -> Bool { stars <= 2 }

pub fn stars_text(stars: Int) -> Text { stars.with_noun("star", "stars") }

pub fn average(opinions: [Opinion]) -> F64? {
  if opinions.is_empty() { return none }
  F64(opinions.sum(opinion => opinion.stars)) / F64(opinions.size)
}

pub fn average_text(opinions: [Opinion]) -> Text {
  stars = average(opinions) else return "No ratings yet"
  "{locale.number(stars, decimals: 1)} from {opinions.size.with_noun("person", "people")}"
}

pub view StarRow(stars: Stars) {
  <span class="stars" role="img" aria-label={stars_text(stars)}>
    for star in scale {
      <span class="star" class.lit={star <= stars}><Icon name={icons.star}/></span>
    }
  </span>
}

// For a question that goes once it's answered. An arrow key would answer a StarPicker on its way.
pub view StarButtons(dish_name: Str, on.rate: Stars) {
  <div class="stars buttons" role="group" aria-label="Rate {dish_name}">
    for star in scale {
      <button
        class="plain star"
        aria-label="{stars_text(star)} for {dish_name}"
        data-tip={meaning(star)}
        on.click={await on.rate(star)}
      >
        <Icon name={icons.star}/>
      </button>
    }
  </div>
}

// The viewer's own rating of a dish. A new one shows at once, and goes back if it isn't saved.
pub view StarPicker(dish_id: Str, dish_name: Str, saved: Stars?) {
  live chosen = if Server.ratings.rate.pending_for(dish_id) is some(call) {
    call.stars
  } else {
    saved
  }

  <div class="picker">
    <div class="stars" role="radiogroup" aria-label="Your rating of {dish_name}">
      for star in scale {
        <label class="star" class.lit={star <= (@chosen else 0)}>
          <input
            type="radio"
            name="stars-{dish_id}"
            aria-label="{stars_text(star)} for {dish_name}"
            data-tip={meaning(star)}
            checked={@chosen == star}
            on.change={Server.ratings.rate(dish_id, star)}
          />
          <Icon name={icons.star}/>
        </label>
      }
    </div>
    if @chosen is not none {
      <button
        class="ghost icon small"
        aria-label="Clear your rating of {dish_name}"
        data-tip="Clear your rating"
        on.click={Server.ratings.rate(dish_id, none)}
      >
        <Icon name={icons.x}/>
      </button>
    }
  </div>
}
