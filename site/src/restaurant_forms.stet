// The dialogs in which an organizer adds or edits a restaurant.
import editing { Draft }
import router
import ../../src/restaurants { Details, Place, Weekday }
import ./layout { Field }
import ./parts { FormButtons, Modal }

pub view NewRestaurant(on.close) {
  var draft = Draft<Details>.blank()

  <Modal title="Add a restaurant" on.close={on.close()}>
    <form
      edits={edit @draft}
      key={1}
      on.submit={
        id = await Server.restaurants.add(form)
        router.push("/restaurants/{id}")
      }
    >
      <RestaurantFields details={edit @draft}/>
      <FormButtons submit="Add" on.cancel={on.close()}/>
    </form>
  </Modal>
}

pub view RestaurantEditor(place: Place, on.close) {
  var draft = Draft.of(place.details)

  <Modal title="Edit this restaurant" on.close={on.close()}>
    <form
      edits={edit @draft}
      key={place.id}
      on.submit={
        await Server.restaurants.update(place.id, form)
        on.close()
      }
    >
      <RestaurantFields details={edit @draft}/>
      <label>
        <input type="checkbox" role="switch" checked={edit @draft.is_shut}/>
        "Closed until further notice"
      </label>
      <FormButtons submit="Save" on.cancel={on.close()}/>
    </form>
  </Modal>
}

view RestaurantFields(edit details: Draft<Details>) {
  <Field label="Name" value={edit @details.name} required autofocus/>
  <div class="pair">
    <Field label="Kind of food" value={edit @details.cuisine} placeholder="Thai, pizza…"/>
    <Field label="Minutes' walk" value={edit @details.walk_minutes} inputmode="numeric" required/>
  </div>
  <fieldset class="weekdays">
    <legend>"Closed for lunch every"</legend>
    for day in Weekday.all {
      <label>
        <input type="checkbox" value={day} checked={edit @details.closed_on}/>
        {day.title}
      </label>
    }
  </fieldset>
}
