// The places that have something for everyone, and what each person would order there.
import avatar { Avatar }
import locale
import ../../src/suggestions { Plate, RankedPlace }
import ./copy_button { CopyButton, Serving }
import ./dish_note { NoteText }
import ./food_tile { FoodTile }
import ./parts { PlaceFacts, price_text, total_text }
import ./stars { StarRow, is_poor, meaning }

// In these views, `children` is the button that chooses the place.
pub view BestPlace(ranked: RankedPlace, may_copy: Bool, children: view()) {
  <article class="card best">
    <header>
      <FoodTile details={ranked.place.details}/>
      <div class="about">
        <p class="eyebrow">"Best for this group"</p>
        <h2 class="place-name">{ranked.place.details.name}</h2>
        <PlaceFacts details={ranked.place.details}/>
      </div>
      <Score ranked={ranked}/>
    </header>
    <div class="order stack">
      if is_poor(ranked.lowest) {
        <p class="alert warning">
          "Even here, someone's favorite is only “{meaning(ranked.lowest)}”. It may be a day to try something new."
        </p>
      }
      <GroupOrder ranked={ranked} may_copy={may_copy}>children()</GroupOrder>
    </div>
  </article>
}

pub view RunnerUp(position: Int, ranked: RankedPlace, may_copy: Bool, children: view()) {
  <details class="runner-up">
    <summary>
      <span class="position">{position}</span>
      <FoodTile details={ranked.place.details}/>
      <div class="about">
        <h3 class="place-name">{ranked.place.details.name}</h3>
        <PlaceFacts details={ranked.place.details}/>
      </div>
      <Score ranked={ranked}/>
    </summary>
    <div class="stack">
      <GroupOrder ranked={ranked} may_copy={may_copy}>children()</GroupOrder>
    </div>
  </details>
}

// The figure that a place is ranked by, and whose it is.
view Score(ranked: RankedPlace) {
  <div class="score">
    <span class="lowest"><StarRow stars={ranked.lowest}/></span>
    <small class="muted">{worst_served_text(ranked)}</small>
  </div>
}

fn worst_served_text(ranked: RankedPlace) -> Text {
  names = ranked.plates.filter(it => it.stars == ranked.lowest).map(it => it.person)
  if names.size == ranked.plates.size { return "Everyone eats this well" }
  "Worst served: {if names.size <= 2 { locale.list(names) } else { "{names.size} people" }}"
}

// `children` goes first among the buttons.
view GroupOrder(ranked: RankedPlace, may_copy: Bool, children: view()) {
  live prices = ranked.plates.map(plate => plate.price)

  <ul class="plates" aria-label="What everyone would order at {ranked.place.details.name}">
    for plate in ranked.plates { <PlateRow plate={plate}/> }
  </ul>
  <div class="row">
    children()
    if may_copy {
      <CopyButton
        restaurant={ranked.place.details.name}
        servings={ranked.plates.map(plate => Serving { person: plate.person, dish: plate.dish })}
      />
    }
    <a class="button ghost" href="/restaurants/{ranked.place.id}">"See the menu"</a>
    if @prices.any(price => price is not none) {
      <span class="total end muted">{total_text(@prices)}</span>
    }
  </div>
}

view PlateRow(plate: Plate) {
  <li>
    <Avatar name={plate.person}/>
    <div class="who-and-what">
      <span class="person muted">{plate.person}</span>
      <div>
        <span class="dish">{plate.dish}</span>
        <NoteText note={plate.note}/>
      </div>
    </div>
    if plate.price is some(price) {
      <span class="price muted number">{price_text(price)}</span>
    }
    <StarRow stars={plate.stars}/>
  </li>
}
