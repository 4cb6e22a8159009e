// The dialogs in which an organizer adds or edits a dish.
import editing { Draft }
import ../../src/dishes { Dish, DishDetails }
import ./layout { Field }
import ./parts { FormButtons, Modal }

pub view NewDish(restaurant_id: Str, on.close) {
  var draft = Draft<DishDetails>.blank()

  <Modal title="Add a dish" on.close={on.close()}>
    <form
      edits={edit @draft}
      key={restaurant_id}
      on.submit={
        _ = await Server.dishes.add(restaurant_id, form)
        on.close()
      }
    >
      <DishFields details={edit @draft}/>
      <FormButtons submit="Add" on.cancel={on.close()}/>
    </form>
  </Modal>
}

pub view DishEditor(dish: Dish, on.close) {
  var draft = Draft.of(dish.details)

  <Modal title="Edit this dish" on.close={on.close()}>
    <p class="muted">"Its ratings stay with it. If it's really a different dish, add a new one."</p>
    <form
      edits={edit @draft}
      key={dish.id}
      on.submit={
        await Server.dishes.update(dish.id, form)
        on.close()
      }
    >
      <DishFields details={edit @draft}/>
      <FormButtons submit="Save" on.cancel={on.close()}/>
    </form>
  </Modal>
}

view DishFields(edit details: Draft<DishDetails>) {
  <div class="pair">
    <Field label="Name" value={edit @details.name} required autofocus/>
    <Field label="Price" value={edit @details.price} inputmode="decimal" placeholder="Optional"/>
  </div>
  <Field label="Description" value={edit @details.description} placeholder="Optional"/>
}
