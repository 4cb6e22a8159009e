// The order for the place that the group has chosen.
import avatar { Avatar }
import ../../src/orders { OpenOrder, Viewer }
import ../../src/rows { Order, OrderLine }
import ./copy_button { CopyButton, Serving }
import ./dish_note { NoteText }
import ./dish_picker { PickButtons }
import ./parts { price_text, total_text }

pub view OrderCard(open: OpenOrder) {
  live my_id = open.viewer.id
  live my_line = open.order.lines.first_where(line => line.person_id == @my_id)
  live picked_id = if open.have_picked.has(@my_id) { @my_line?.dish?.id } else { none }

  <section class="card stack the-order" aria-label="The order">
    <header>
      <h2>"The order"</h2>
      if @my_line is not none {
        <PickButtons key={open.order.restaurant_id} order={open.order} picked_id={@picked_id}/>
      } else {
        <small class="muted">"Tick yourself to pick a dish."</small>
      }
    </header>
    if open.order.lines.is_empty() {
      <p class="muted">"Nobody is going yet."</p>
    } else {
      <ul class="lines">
        for line in open.order.lines {
          <Line line={line} viewer={open.viewer} without_dish="Still to choose">
            if line.dish is not none and not open.have_picked.has(line.person_id) {
              <span class="badge">"Favorite"</span>
            }
            if open.lost_their_pick.has(line.person_id) {
              whose = if line.person_id == @my_id { "Your" } else { "Their" }
              <small class="lost warning">"{whose} pick went off the menu."</small>
            }
          </Line>
        }
      </ul>
      <div class="row">
        <CopyButton restaurant={open.order.restaurant} servings={servings(open.order)}/>
        <Total order={open.order}/>
      </div>
    }
  </section>
}

// `children` follows the dish.
view Line(line: OrderLine, viewer: Viewer, without_dish: Str, children: view()) {
  <li>
    <Avatar name={line.person}/>
    <div class="who-and-what">
      <span class="person muted">{line.person}</span>
      <div>
        <span class="dish" class.muted={line.dish is none}>{line.dish?.name else without_dish}</span>
        children()
        if line.person_id == viewer.id { <NoteText note={viewer.note}/> }
      </div>
    </div>
    if line.dish?.price is some(price) { <span class="price muted number">{price_text(price)}</span> }
  </li>
}

view Total(order: Order) {
  <strong class="total end">{total_text(order.lines.map(line => line.dish?.price))}</strong>
}

fn servings(order: Order) -> List<Serving> {
  order.lines.map(line => Serving { person: line.person, dish: line.dish?.name })
}
