// Every restaurant in the guide.
import icons { Icon }
import ../../src/account
import ../../src/restaurants { Place }
import ./layout { Shell }
import ./parts { PlaceFacts }
import ./restaurant_forms { NewRestaurant }

view RestaurantsScreen() at "/restaurants" in Shell {
  live places = await Server.restaurants.list()
  live is_organizer = await Server.account.is_organizer()
  var is_adding = false

  <title>"Restaurants"</title>
  <header>
    <hgroup>
      <h1>"Restaurants"</h1>
      <p>"Open a menu, and rate what you've eaten."</p>
    </hgroup>
    if @is_organizer {
      <button class="primary" on.click={@is_adding = true}>
        <Icon name={icons.plus}/>
        "Add restaurant"
      </button>
    }
  </header>
  if @places.is_empty() { <p class="empty">"There are no restaurants yet."</p> }
  <div class="cards">
    for place in @places { <PlaceCard place={place}/> }
  </div>
  if @is_adding { <NewRestaurant on.close={@is_adding = false}/> }
}

view PlaceCard(place: Place) {
  <article class="card place">
    <div>
      <h2><a href="/restaurants/{place.id}">{place.details.name}</a></h2>
      <PlaceFacts details={place.details}/>
    </div>
  </article>
}
