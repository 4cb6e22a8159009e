// The dialogs in which an organizer adds or edits dishes.
import calls { Seen }
import editing { Draft }
import locale
import widgets/dialog
import widgets/toasts
import ../../src/dishes { Dish, DishDetails }
import ../../src/pasted_menu { MenuText, Pasted }
import ../../src/whole_menu { Counts, OldDish }
import ./layout { Field }
import ./parts { FormButtons, Modal }

// Every dish gets this, since an organizer mustn't learn whether anyone has a note.
pub const notes_warning =
  "Any notes that people have about it will be deleted too. Taking it off the menu would keep them."

pub view NewDish(restaurant_id: Str, on.close) {
  var draft = Draft<DishDetails>.blank()

  <Modal title="Add a dish" on.close={on.close()}>
    <form
      edits={edit @draft}
      key={restaurant_id}
      on.submit={
        _ = await Server.dishes.add(restaurant_id, form)
        on.close()
      }
    >
      <DishFields details={edit @draft}/>
      <FormButtons submit="Add" on.cancel={on.close()}/>
    </form>
  </Modal>
}

pub view DishEditor(dish: Dish, on.close) {
  var draft = Draft.of(dish.details)

  <Modal title="Edit this dish" on.close={on.close()}>
    <p class="muted">"Its ratings stay with it. If it's really a different dish, add a new one."</p>
    <form
      edits={edit @draft}
      key={dish.id}
      on.submit={
        await Server.dishes.update(dish.id, form)
        on.close()
      }
    >
      <DishFields details={edit @draft}/>
      <FormButtons submit="Save" on.cancel={on.close()}/>
    </form>
  </Modal>
}

view DishFields(edit details: Draft<DishDetails>) {
  <div class="pair">
    <Field label="Name" value={edit @details.name} required autofocus/>
    <Field label="Price" value={edit @details.price} inputmode="decimal" placeholder="Optional"/>
  </div>
  <Field label="Description" value={edit @details.description} placeholder="Optional"/>
}

pub view PasteMenu(restaurant_id: Str, on.close) {
  // Escape or Back can close the form while the server works out what would go. That cancels it.
  var is_closed = false

  task note_closing {
    on_exit(() => { @is_closed = true })
    await sleep(forever)
  }

  fn paste(text: MenuText, is_whole_menu: Bool) {
    outcome = if is_whole_menu {
      going = await Server.whole_menu.preview(restaurant_id, text)
      if @is_closed or not await agrees_to_remove(going) { return }

      // allow(unchecked-edit): No refresh changes `going`, which is just what they were asked about.
      counts_text(await Server.whole_menu.save(restaurant_id, text, Seen.of(going)))
    } else {
      summary(await Server.pasted_menu.add(restaurant_id, text))
    }

    toasts.show(outcome, kind: :success, duration: 10s)
    on.close()
  }

  <Modal title="Add several dishes" on.close={on.close()}>
    <form key={restaurant_id} on.submit={await paste(form)}>
      <label>
        "One dish on each line"
        <textarea
          name="text"
          class="menu-text"
          placeholder="Green curry 12.50"
          required
          autofocus
        ></textarea>
      </label>
      <small class="muted">"A line can end with a price, such as 12.50 or $12."</small>
      <label><input type="checkbox" name="is_whole_menu"/> "This is the whole menu"</label>
      <FormButtons submit="Add these" on.cancel={on.close()}/>
    </form>
  </Modal>
}

fn summary(pasted: Pasted) -> Text {
  var text: Text = "Added {pasted.added.with_noun("dish", "dishes")}."
  if pasted.already_there > 0 {
    text += " Skipped {pasted.already_there} that the menu already had."
  }

  if not pasted.left_off.is_empty() {
    text += " Still off the menu: {locale.list(pasted.left_off)}."
  }

  text
}

fn counts_text(counts: Counts) -> Text {
  Counts { added, repriced, put_back, removed } = counts
  "{added} added, {repriced} repriced, {put_back} put back and {removed} removed."
}

fn agrees_to_remove(going: List<OldDish>) -> Bool {
  going.is_empty()
    or await dialog.confirm(
      "Remove {going.size.with_noun("dish", "dishes")}?",
      detail: what_goes(going),
      accept: "Remove",
      is_destructive: true,
    )
}

// Each name has its own line, since a name can have a comma in it.
fn what_goes(going: [OldDish]) -> Text {
  deleted = going.filter(dish => dish.may_delete).map(dish => "\n• {dish.name}")
  taken_off = going.filter(dish => not dish.may_delete).map(dish => "\n• {dish.name}")
  var parts = List<Text>()
  if not deleted.is_empty() {
    parts.push("Each dish below will be deleted. {notes_warning}{deleted.join("")}")
  }

  if not taken_off.is_empty() {
    parts.push(
      "Each dish below has been rated or ordered, so it will only be taken off the menu, and keeps "
        + "its ratings and notes.{taken_off.join("")}"
    )
  }

  parts.join("\n\n")
}
