// The places where someone in the group has nothing to order.
import locale
import ../../src/restaurants { Place }
import ../../src/suggestions { UnrankedPlace }
import ./food_tile { FoodTile }
import ./parts { PlaceFacts }

pub view UnrankedPlaces(places: [UnrankedPlace], choose_button: view(Place)) {
  <div class="stack unranked">
    <hgroup>
      <h2>"New to someone"</h2>
      <p>"These are ranked once everyone who's coming has rated a dish that's still served."</p>
    </hgroup>
    <ul class="list">
      for unranked in places key unranked.place.id {
        <UnrankedRow unranked={unranked}>choose_button(unranked.place)</UnrankedRow>
      }
    </ul>
  </div>
}

view UnrankedRow(unranked: UnrankedPlace, children: view()) {
  live place = unranked.place

  <li>
    <FoodTile details={@place.details}/>
    <div>
      <h3><a href="/restaurants/{@place.id}">{@place.details.name}</a></h3>
      <PlaceFacts details={@place.details}/>
      if not unranked.never_tried.is_empty() {
        verb = if unranked.never_tried.size == 1 { "hasn't" } else { "haven't" }
        <p class="reason">"{locale.list(unranked.never_tried)} {verb} tried anything here."</p>
      }
      if not unranked.lost_their_dishes.is_empty() {
        <p class="reason">
          "All that {locale.list(unranked.lost_their_dishes)} rated here is off the menu."
        </p>
      }
    </div>
    children()
  </li>
}
