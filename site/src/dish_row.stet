// One dish on a restaurant's menu.
import calls
import icons { Icon }
import widgets/dialog
import widgets/menus
import widgets/toasts
import ../../share/deleting { reason_to_keep }
import ../../src/dishes { Dish }
import ../../src/guide { Opinion, RatedDish }
import ./dish_forms { DishEditor, notes_warning }
import ./dish_note { NoteButton, NoteText }
import ./parts { price_text }
import ./stars { StarPicker, StarRow, average_text }

pub view DishRow(rated: RatedDish, is_organizer: Bool) {
  live details = rated.dish.details
  live may_delete = reason_to_keep(rated.opinions.size, rated.was_ordered) is none

  <li class="dish">
    <div class="about">
      <div class="title">
        <h3>{@details.name}</h3>
        if @details.price is some(price) { <span class="price muted">{price_text(price)}</span> }
      </div>
      if not @details.description.is_blank() { <p class="muted">{@details.description}</p> }
      <NoteText note={rated.my_note}/>
      <div class="average"><Opinions opinions={rated.opinions}/></div>
    </div>
    <StarPicker dish_id={rated.dish.id} dish_name={@details.name} saved={rated.my_stars}/>
    <NoteButton dish_id={rated.dish.id} dish_name={@details.name} note={rated.my_note}/>
    if is_organizer {
      <DishActions dish={rated.dish} may_delete={@may_delete}/>
    }
  </li>
}

// The office's average, which opens to show who gave what.
view Opinions(opinions: [Opinion]) {
  if opinions.is_empty() {
    <span class="muted">{average_text(opinions)}</span>
  } else {
    <menus.Popover class="link" popup_label="Who rated it">
      view label() { {average_text(opinions)} }
      for opinion in opinions {
        <p class="opinion">
          <span class="name">{opinion.name}</span><StarRow stars={opinion.stars}/>
        </p>
      }
    </menus.Popover>
  }
}

view DishActions(dish: Dish, may_delete: Bool) {
  live name = dish.details.name
  live deletion = calls.deciding_on(dish)
  var is_editing = false

  <menus.Menu class="ghost icon actions" aria-label="Manage {@name}">
    view label() { <Icon name={icons.ellipsis}/> }
    <menus.MenuItem on.click={set_served(dish, not dish.is_served)}>
      if dish.is_served { "Take off the menu" } else { "Put back on the menu" }
    </menus.MenuItem>
    <menus.MenuItem on.click={@is_editing = true}>"Edit…"</menus.MenuItem>
    if may_delete {
      <menus.MenuItem
        on.click={
          if await dialog.confirm(
            "Delete {@name}?",
            detail: notes_warning,
            accept: "Delete",
            is_destructive: true,
          ) {
            await Server.dishes.delete(@deletion.seen)
          }
        }
      >
        "Delete…"
      </menus.MenuItem>
    }
  </menus.Menu>
  if @is_editing { <DishEditor dish={dish} on.close={@is_editing = false}/> }
}

// The row moves to another list, which may be out of sight, so a toast says where it went.
action set_served(dish: Dish, is_served: Bool) {
  queue if running

  await Server.dishes.set_served(dish.id, is_served)
  toasts.show("{dish.details.name} is {if is_served { "back on" } else { "off" }} the menu.")
}
