// The places that have something for everyone, and what each person would order there.
import avatar { Avatar }
import icons { Icon }
import locale
import widgets/toasts
import ../../src/lunches { Decision }
import ../../src/suggestions { Plate, RankedPlace }
import ./dish_note { NoteText }
import ./food_tile { FoodTile }
import ./lunch_plans { ChooseButton }
import ./parts { PlaceFacts, price_text }
import ./stars { StarRow, is_poor, meaning }

pub view BestPlace(ranked: RankedPlace, decision: Decision) {
  <article class="card best">
    <header>
      <FoodTile details={ranked.place.details}/>
      <div class="about">
        <p class="eyebrow">"Best for this group"</p>
        <h2 class="place-name">{ranked.place.details.name}</h2>
        <PlaceFacts details={ranked.place.details}/>
      </div>
      <Score ranked={ranked}/>
    </header>
    <div class="order stack">
      if is_poor(ranked.lowest) {
        <p class="alert warning">
          "Even here, someone's favorite is only “{meaning(ranked.lowest)}”. It may be a day to try something new."
        </p>
      }
      <GroupOrder ranked={ranked}>
        <ChooseButton class="primary" place={ranked.place} decision={decision}/>
      </GroupOrder>
    </div>
  </article>
}

pub view RunnerUp(position: Int, ranked: RankedPlace, decision: Decision) {
  <details class="runner-up">
    <summary>
      <span class="position">{position}</span>
      <FoodTile details={ranked.place.details}/>
      <div class="about">
        <h3 class="place-name">{ranked.place.details.name}</h3>
        <PlaceFacts details={ranked.place.details}/>
      </div>
      <Score ranked={ranked}/>
    </summary>
    <div class="stack">
      <GroupOrder ranked={ranked}>
        <ChooseButton place={ranked.place} decision={decision}/>
      </GroupOrder>
    </div>
  </details>
}

// The figure that a place is ranked by, and whose it is.
view Score(ranked: RankedPlace) {
  <div class="score">
    <span class="lowest"><StarRow stars={ranked.lowest}/></span>
    <small class="muted">{worst_served_text(ranked)}</small>
  </div>
}

fn worst_served_text(ranked: RankedPlace) -> Text {
  names = ranked.plates.filter(it => it.stars == ranked.lowest).map(it => it.person)
  if names.size == ranked.plates.size { return "Everyone eats this well" }
  "Worst served: {if names.size <= 2 { locale.list(names) } else { "{names.size} people" }}"
}

// `children` goes first among the buttons.
view GroupOrder(ranked: RankedPlace, children: view()) {
  <ul class="plates" aria-label="What everyone would order at {ranked.place.details.name}">
    for plate in ranked.plates { <PlateRow plate={plate}/> }
  </ul>
  <div class="row">
    children()
    <button
      class="ghost"
      aria-label="Copy the order for {ranked.place.details.name}"
      on.click={await copy_order(ranked)}
    >
      <Icon name={icons.clipboard_list}/>
      "Copy the order"
    </button>
    <a class="button ghost" href="/restaurants/{ranked.place.id}">"See the menu"</a>
    if total_text(ranked.plates) is some(total) { <span class="total end muted">{total}</span> }
  </div>
}

view PlateRow(plate: Plate) {
  <li>
    <Avatar name={plate.person}/>
    <div class="who-and-what">
      <span class="person muted">{plate.person}</span>
      <div>
        <span class="dish">{plate.dish}</span>
        <NoteText note={plate.note}/>
      </div>
    </div>
    if plate.price is some(price) {
      <span class="price muted number">{price_text(price)}</span>
    }
    <StarRow stars={plate.stars}/>
  </li>
}

// Returns none if no dish has a price.
fn total_text(plates: [Plate]) -> Text? {
  prices = plates.filter_map(plate => plate.price)
  if prices.is_empty() { return none }
  total = price_text(prices.sum(price => price))
  if prices.size == plates.size { "Total {total}" } else { "At least {total}" }
}

// Copies the order as one would read it out at the counter.
fn copy_order(ranked: RankedPlace) {
  var eaters = Map<Text, List<Text>>()
  for plate in ranked.plates { eaters.get_or_insert(plate.dish, []).push(plate.person) }
  lines = eaters.map((dish, names) => "{names.size} × {dish} ({names.join(", ")})")

  if await Clipboard.write("{ranked.place.details.name}\n{lines.join("\n")}") {
    toasts.show("The order has been copied.", kind: :success)
  } else {
    toasts.show("Your browser didn't allow copying.", kind: :error)
  }
}
