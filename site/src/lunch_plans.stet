// Settling on a place, and the places that the group went to lately.
import calls { Seen }
import icons { Icon }
import locale
import ../../src/lunches { Decision, Lunch }
import ../../src/restaurants { Place }
import ../../src/suggestions { Suggestions }
import ./food_tile { FoodTile }
import ./order_card { PastOrder }
import ./standing_picks { agrees_to_drop_picks }
import ./stars { is_poor, meaning }

// What a press needs to change today's plan. `pickers` names those whose picks would then go.
pub data Plan { decision: Decision, pickers: List<Text> }

// `plan` is as it was at the press, so one that changes during the question is refused.
fn choose(question: Str, take plan: Plan, take place_id: Text?) {
  if await agrees_to_drop_picks(question, plan.pickers) {
    // allow(unchecked-edit): The plan changes as people watch, and the buttons follow it.
    await Server.lunches.choose(Seen.of(plan.decision), place_id)
  }
}

pub view ChooseButton(place: Place, plan: Plan, label: Str = "Let's go here", ...button) {
  live words: Text = if plan.decision.restaurant_id is none { label } else { "Go here instead" }

  if plan.decision.restaurant_id == place.id {
    <span class="badge success"><Icon name={icons.check}/>"Today's choice"</span>
  } else if not plan.decision.is_ordered {
    <button
      aria-label="{@words}: {place.details.name}"
      on.click={await choose("Go to {place.details.name} instead?", plan, place.id)}
      ...
    >
      {@words}
    </button>
  }
}

pub view ChosenBanner(lunch: Lunch, plan: Plan, suggested: Suggestions) {
  live caution = caution_for(lunch.place, suggested)

  <div class="chosen" class.doubtful={@caution is not none} role="status">
    <FoodTile details={lunch.place.details}/>
    <div class="about">
      <h2>"We're going to {lunch.place.details.name}"</h2>
      <p>"Chosen by {lunch.chosen_by}."</p>
      if @caution is some(caution) { <p class="caution">{caution}</p> }
    </div>
    <div class="row">
      <a class="button" href="/restaurants/{lunch.place.id}">"Rate what you ate"</a>
      if not plan.decision.is_ordered {
        <button
          class="ghost"
          on.click={await choose("Undo the choice of {lunch.place.details.name}?", plan, none)}
        >
          "Undo"
        </button>
      }
    </div>
  </div>
}

// The group, the menu or the opening days may have changed since the choice was made.
fn caution_for(place: Place, suggested: Suggestions) -> Text? {
  if suggested.closed.any(it => it.id == place.id) { return "But it's closed today." }
  if suggested.unranked.any(it => it.place.id == place.id) {
    return "Someone who's coming hasn't rated anything that it serves."
  }

  lowest = try suggested.ranked.first_where(it => it.place.id == place.id)?.lowest
  if is_poor(lowest) { "Someone's favorite there is only “{meaning(lowest)}”." } else { none }
}

pub view RecentLunches(recent: [Lunch]) {
  <div class="stack">
    <h2>"Where we went lately"</h2>
    <div class="recent">
      for lunch in recent { <RecentLunch lunch={lunch}/> }
    </div>
  </div>
}

view RecentLunch(lunch: Lunch) {
  live date = "{locale.date(lunch.day, :short_weekday)}, {locale.date(lunch.day, :month_and_day)}"
  var is_showing_order = false

  <div class="lunch">
    <a href="/restaurants/{lunch.place.id}">
      <small class="muted">{@date}</small>
      <strong>{lunch.place.details.name}</strong>
    </a>
    if lunch.placed is some(placed) {
      <button
        class="ghost small"
        aria-label="See the order for {@date}"
        on.click={@is_showing_order = true}
      >
        "See the order"
      </button>
      if @is_showing_order {
        <PastOrder placed={placed} on.close={@is_showing_order = false}/>
      }
    }
  </div>
}
