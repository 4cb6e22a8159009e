// The list from which someone picks their dish for today.
import icons { Icon }
import widgets/dialog
import ../../src/guide { RatedDish }
import ../../src/picks
import ../../src/rows { Order }
import ./dish_note { NoteText }
import ./parts { price_text }
import ./stars { StarRow, average, average_text }

// `picked_id` is the viewer's present pick.
pub view PickButtons(order: Order, picked_id: Text?) {
  var is_picking = false

  <div class="row">
    <button on.click={@is_picking = true}>
      if picked_id is none { "Pick your dish" } else { "Change your pick" }
    </button>
    if picked_id is not none {
      <button class="ghost" on.click={await Server.picks.set(order.day, none)}>
        "Clear your pick"
      </button>
    }
  </div>
  if @is_picking {
    <DishPicker order={order} picked_id={picked_id} on.close={@is_picking = false}/>
  }
}

view DishPicker(order: Order, picked_id: Text?, on.close) {
  live menu = Server.guide.menu(order.restaurant_id)

  <dialog.Dialog aria-label="Pick your dish" on.close={on.close()}>
    <header>
      <h2>"Your dish at {order.restaurant}"</h2>
      <button class="ghost icon" aria-label="Close" on.click={on.close()}>
        <Icon name={icons.x}/>
      </button>
    </header>
    if @menu is some(menu) {
      served = best_first(menu)
      if served.is_empty() { <p class="empty">"There's nothing on this menu."</p> }
      <div class="choices">
        for rated in served key rated.dish.id {
          <Choice
            rated={rated}
            aria-pressed={rated.dish.id == picked_id}
            on.click={
              await Server.picks.set(order.day, rated.dish.id)
              on.close()
            }
          />
        }
      </div>
    } else {
      <p class="muted">"Getting the menu…"</p>
    }
  </dialog.Dialog>
}

// The menu comes in the order of its names, which this keeps among equals.
fn best_first(menu: [RatedDish]) -> List<RatedDish> {
  menu.filter(rated => rated.dish.is_served).sorted_by(rated => -(average(rated.opinions) else 0.0))
}

view Choice(rated: RatedDish, ...button) {
  <button class="plain choice" ...>
    <strong class="name">{rated.dish.details.name}</strong>
    if rated.dish.details.price is some(price) {
      <span class="price number">{price_text(price)}</span>
    }
    <small class="average muted">{average_text(rated.opinions)}</small>
    if rated.my_stars is some(stars) {
      <small class="mine muted">"You " <StarRow stars={stars}/></small>
    }
    <NoteText note={rated.my_note}/>
  </button>
}
