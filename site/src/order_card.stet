// The order for the place that the group has chosen.
import avatar { Avatar }
import calls { Seen }
import locale
import widgets/dialog
import ../../src/orders { OpenOrder, ShownPlacedOrder, TodaysOrder, Viewer }
import ../../src/rows { Order, OrderLine }
import ./copy_button { CopyButton, Serving }
import ./dish_note { NoteText }
import ./dish_picker { PickButtons }
import ./parts { price_text, total_text }

pub view OrderCard(today: TodaysOrder) {
  match today {
    :open(open) => <OpenCard open={open}/>
    :placed(placed, left_out) => <PlacedCard placed={placed} left_out={left_out}/>
  }
}

view OpenCard(open: OpenOrder) {
  live my_id = open.viewer.id
  live my_line = open.order.lines.first_where(line => line.person_id == @my_id)
  live picked_id = if open.have_picked.has(@my_id) { @my_line?.dish?.id } else { none }

  <section class="card stack the-order" aria-label="The order">
    <header>
      <h2>"The order"</h2>
      if @my_line is not none {
        <PickButtons key={open.order.restaurant_id} order={open.order} picked_id={@picked_id}/>
      } else {
        <small class="muted">"Tick yourself to pick a dish."</small>
      }
    </header>
    if open.order.lines.is_empty() {
      <p class="muted">"Nobody is going yet."</p>
    } else {
      <ul class="lines">
        for line in open.order.lines {
          <Line line={line} viewer={open.viewer} without_dish="Still to choose">
            if line.dish is not none and not open.have_picked.has(line.person_id) {
              <span class="badge">"Favorite"</span>
            }
            if open.lost_their_pick.has(line.person_id) {
              whose = if line.person_id == @my_id { "Your" } else { "Their" }
              <small class="lost warning">"{whose} pick went off the menu."</small>
            }
          </Line>
        }
      </ul>
      <div class="row">
        // allow(unchecked-edit): The order is meant to change as people watch, and this is under it.
        <button class="primary" on.click={await Server.orders.place(Seen.of(open.order))}>
          "We've ordered"
        </button>
        <CopyButton restaurant={open.order.restaurant} servings={servings(open.order)}/>
        <Total order={open.order}/>
      </div>
    }
  </section>
}

view PlacedCard(placed: ShownPlacedOrder, left_out: [Text]) {
  live reopening = calls.deciding_on(placed.placing)

  <section class="card stack the-order" aria-label="The order">
    <header>
      <h2>"The order"</h2>
      <span class="placed-by success">"Placed by {placed.placed_by}"</span>
    </header>
    <PlacedLines placed={placed}/>
    if not left_out.is_empty() {
      verb = if left_out.size == 1 { "is coming, but isn't" } else { "are coming, but aren't" }
      <p class="left-out alert warning">"{locale.list(left_out)} {verb} in this order."</p>
    }
    <div class="row">
      <button
        on.click={
          if await dialog.confirm(
            "Reopen the order?",
            detail: "The order that was placed will be discarded. Picks that still stand are kept.",
            accept: "Discard and reopen",
            is_destructive: true,
          ) {
            await Server.orders.reopen(@reopening.seen)
          }
        }
      >
        "Reopen"
      </button>
      <CopyButton restaurant={placed.order.restaurant} servings={servings(placed.order)}/>
      <Total order={placed.order}/>
    </div>
  </section>
}

pub view PastOrder(placed: ShownPlacedOrder, on.close) {
  live title = "{placed.order.restaurant}, {locale.date(placed.order.day, :month_and_day)}"

  <dialog.Dialog aria-label={@title} on.close={on.close()}>
    <div class="stack past-order">
      <hgroup><h2>{@title}</h2><p>"Placed by {placed.placed_by}"</p></hgroup>
      <PlacedLines placed={placed}/>
      <div class="row">
        <button on.click={on.close()}>"Close"</button>
        <Total order={placed.order}/>
      </div>
    </div>
  </dialog.Dialog>
}

view PlacedLines(placed: ShownPlacedOrder) {
  <ul class="lines">
    for line in placed.order.lines {
      <Line line={line} viewer={placed.viewer} without_dish="No dish"/>
    }
  </ul>
}

// `children` follows the dish.
view Line(line: OrderLine, viewer: Viewer, without_dish: Str, children: view()) {
  <li>
    <Avatar name={line.person}/>
    <div class="who-and-what">
      <span class="person muted">{line.person}</span>
      <div>
        <span class="dish" class.muted={line.dish is none}>
          {line.dish?.name else without_dish}
        </span>
        children()
        if line.person_id == viewer.id { <NoteText note={viewer.note}/> }
      </div>
    </div>
    if line.dish?.price is some(price) {
      <span class="price muted number">{price_text(price)}</span>
    }
  </li>
}

view Total(order: Order) {
  <strong class="total end">{total_text(order.lines.map(line => line.dish?.price))}</strong>
}

fn servings(order: Order) -> List<Serving> {
  order.lines.map(line => Serving { person: line.person, dish: line.dish?.name })
}
