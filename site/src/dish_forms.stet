// The dialogs in which an organizer adds or edits dishes.
import editing { Draft }
import locale
import widgets/toasts
import ../../src/dishes { Dish, DishDetails }
import ../../src/pasted_menu { Pasted }
import ./layout { Field }
import ./parts { FormButtons, Modal }

pub view NewDish(restaurant_id: Str, on.close) {
  var draft = Draft<DishDetails>.blank()

  <Modal title="Add a dish" on.close={on.close()}>
    <form
      edits={edit @draft}
      key={restaurant_id}
      on.submit={
        _ = await Server.dishes.add(restaurant_id, form)
        on.close()
      }
    >
      <DishFields details={edit @draft}/>
      <FormButtons submit="Add" on.cancel={on.close()}/>
    </form>
  </Modal>
}

pub view DishEditor(dish: Dish, on.close) {
  var draft = Draft.of(dish.details)

  <Modal title="Edit this dish" on.close={on.close()}>
    <p class="muted">"Its ratings stay with it. If it's really a different dish, add a new one."</p>
    <form
      edits={edit @draft}
      key={dish.id}
      on.submit={
        await Server.dishes.update(dish.id, form)
        on.close()
      }
    >
      <DishFields details={edit @draft}/>
      <FormButtons submit="Save" on.cancel={on.close()}/>
    </form>
  </Modal>
}

view DishFields(edit details: Draft<DishDetails>) {
  <div class="pair">
    <Field label="Name" value={edit @details.name} required autofocus/>
    <Field label="Price" value={edit @details.price} inputmode="decimal" placeholder="Optional"/>
  </div>
  <Field label="Description" value={edit @details.description} placeholder="Optional"/>
}

pub view PasteMenu(restaurant_id: Str, on.close) {
  <Modal title="Add several dishes" on.close={on.close()}>
    <form
      key={restaurant_id}
      on.submit={
        pasted = await Server.pasted_menu.add(restaurant_id, form)
        toasts.show(summary(pasted), kind: :success, duration: 10s)
        on.close()
      }
    >
      <label>
        "One dish on each line"
        <textarea
          name="text"
          class="menu-text"
          placeholder="Green curry 12.50"
          required
          autofocus
        ></textarea>
      </label>
      <small class="muted">"A line can end with a price, such as 12.50 or $12."</small>
      <FormButtons submit="Add these" on.cancel={on.close()}/>
    </form>
  </Modal>
}

fn summary(pasted: Pasted) -> Text {
  var text: Text = "Added {pasted.added.with_noun("dish", "dishes")}."
  if pasted.already_there > 0 {
    text += " Skipped {pasted.already_there} that the menu already had."
  }

  if not pasted.left_off.is_empty() {
    text += " Still off the menu: {locale.list(pasted.left_off)}."
  }

  text
}
