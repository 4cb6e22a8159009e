// One restaurant and its menu.
import calls
import icons { Icon }
import router
import widgets/dialog
import ../../src/account
import ../../src/guide
import ../../src/restaurants { Place }
import ./dish_forms { NewDish, PasteMenu }
import ./dish_row { DishRow }
import ./food_tile { FoodTile }
import ./layout { Shell }
import ./parts { PlaceFacts }
import ./restaurant_forms { RestaurantEditor }
import ./stars

view MenuScreen(id: Text) at "/restaurants/{id}" in Shell {
  live place = await Server.restaurants.one(id)
  live menu = await Server.guide.menu(id)
  live is_organizer = await Server.account.is_organizer()
  live served = @menu.filter(rated => rated.dish.is_served)
  live taken_off = @menu.filter(rated => not rated.dish.is_served)

  <title>{@place.details.name}</title>
  <header>
    <div class="heading">
      <FoodTile details={@place.details}/>
      <hgroup>
        <h1>{@place.details.name}</h1>
        <PlaceFacts details={@place.details}/>
      </hgroup>
    </div>
    if @is_organizer {
      <OrganizerButtons place={@place} may_delete={@menu.is_empty()}/>
    }
  </header>

  if @served.is_empty() {
    <p class="empty">"There's nothing on this menu. An organizer can add dishes."</p>
  } else {
    <div class="card stack served">
      <div class="legend">
        <strong>"Rate what you've eaten"</strong>
        for count in stars.scale {
          <span class="muted">"{count} ★ {stars.meaning(count)}"</span>
        }
      </div>
      <DishList dishes={@served} is_organizer={@is_organizer}/>
    </div>
  }

  if not @taken_off.is_empty() {
    <div class="card stack taken-off">
      <hgroup>
        <h2>"Off the menu"</h2>
        <p>"These don't count toward any lunch. Their ratings are kept in case they come back."</p>
      </hgroup>
      <DishList dishes={@taken_off} is_organizer={@is_organizer}/>
    </div>
  }
}

view DishList(dishes: [guide.RatedDish], is_organizer: Bool) {
  <ul class="list">
    for rated in dishes key rated.dish.id { <DishRow rated={rated} is_organizer={is_organizer}/> }
  </ul>
}

type OpenDialog = details | new_dish | paste

view OrganizerButtons(place: Place, may_delete: Bool) {
  live deletion = calls.deciding_on(place)
  var open: OpenDialog? = none

  <div class="row">
    if may_delete {
      <button
        class="ghost"
        on.click={
          if await dialog.confirm(
            "Delete {place.details.name}?",
            accept: "Delete",
            is_destructive: true,
          ) {
            await Server.restaurants.delete(@deletion.seen)
            router.replace("/restaurants")
          }
        }
      >
        "Delete restaurant"
      </button>
    }
    <button on.click={@open = :details}>"Edit details"</button>
    <button on.click={@open = :paste}>"Paste a menu"</button>
    <button class="primary" on.click={@open = :new_dish}>
      <Icon name={icons.plus}/>"Add dish"
    </button>
  </div>
  if @open is some(open) {
    match open {
      :details => <RestaurantEditor place={place} on.close={@open = none}/>
      :paste => <PasteMenu restaurant_id={place.id} on.close={@open = none}/>
      :new_dish => <NewDish restaurant_id={place.id} on.close={@open = none}/>
    }
  }
}
