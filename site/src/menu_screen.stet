// One restaurant and its menu.
import icons { Icon }
import ../../src/account
import ../../src/restaurants { Place }
import ./layout { Shell }
import ./parts { PlaceFacts }
import ./restaurant_forms { RestaurantEditor }

view MenuScreen(id: Text) at "/restaurants/{id}" in Shell {
  live place = await Server.restaurants.one(id)
  live is_organizer = await Server.account.is_organizer()

  <title>{@place.details.name}</title>
  <header>
    <hgroup>
      <h1>{@place.details.name}</h1>
      <PlaceFacts details={@place.details}/>
    </hgroup>
    if @is_organizer { <OrganizerButtons place={@place}/> }
  </header>
}

view OrganizerButtons(place: Place) {
  var is_editing = false

  <button on.click={@is_editing = true}><Icon name={icons.pencil}/>"Edit details"</button>
  if @is_editing {
    <RestaurantEditor place={place} on.close={@is_editing = false}/>
  }
}
