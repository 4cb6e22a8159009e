// Every restaurant in the guide.
import icons { Icon }
import text_search
import ../../src/account
import ../../src/guide { Overview }
import ./food_tile { FoodTile }
import ./layout { Shell }
import ./parts { PlaceFacts }
import ./restaurant_forms { NewRestaurant }
import ./stars { StarRow }

view RestaurantsScreen(edit search: Text = "") at "/restaurants" in Shell {
  live overviews = await Server.guide.overviews()
  live is_organizer = await Server.account.is_organizer()
  live found = @overviews.filter(overview => is_match(overview, @search.trim()))
  var is_adding = false

  <title>"Restaurants"</title>
  <header>
    <hgroup>
      <h1>"Restaurants"</h1>
      <p>"Open a menu, and rate what you've eaten."</p>
    </hgroup>
    if @is_organizer {
      <button class="primary" on.click={@is_adding = true}>
        <Icon name={icons.plus}/>
        "Add restaurant"
      </button>
    }
  </header>
  if @overviews.is_empty() {
    <p class="empty">"There are no restaurants yet. An organizer can add them."</p>
  } else {
    <input
      type="search"
      aria-label="Search"
      placeholder="Search restaurants and dishes"
      value={edit @search}
    />
    if @found.is_empty() { <p class="empty">"No restaurant or dish matches that."</p> }
    <div class="cards">
      for overview in @found key overview.place.id { <PlaceCard overview={overview}/> }
    </div>
  }
  if @is_adding { <NewRestaurant on.close={@is_adding = false}/> }
}

fn is_match(overview: Overview, typed: Str) -> Bool {
  details = overview.place.details
  text_search.contains(details.name, typed)
    or text_search.contains(details.cuisine, typed)
    or overview.served.any(dish => text_search.contains(dish, typed))
}

view PlaceCard(overview: Overview) {
  live place = overview.place

  <div class="card place">
    <div class="heading">
      <FoodTile details={@place.details}/>
      <div>
        <h2><a href="/restaurants/{@place.id}">{@place.details.name}</a></h2>
        <PlaceFacts details={@place.details}/>
      </div>
    </div>
    if overview.favorite is some(favorite) {
      <p class="favorite">
        <span>"You'd order " <strong>{favorite.dish}</strong></span>
        <StarRow stars={favorite.stars}/>
      </p>
    } else {
      <p class="favorite missing">"Rate a dish, so it can be ranked for you."</p>
    }
    <small class="tried muted">
      "You've rated {overview.rated_count} of {overview.served.size.with_noun("dish", "dishes")}"
    </small>
  </div>
}
