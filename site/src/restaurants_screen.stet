// Every restaurant in the guide.
import ../../src/restaurants
import ./layout { Shell }

view RestaurantsScreen() at "/" in Shell {
  live places = await Server.restaurants.list()

  <title>"Restaurants"</title>
  <h1>"Restaurants"</h1>
  if @places.is_empty() { <p class="empty">"There are no restaurants yet."</p> }
  for place in @places {
    <article class="card place"><h2>{place.details.name}</h2></article>
  }
}
