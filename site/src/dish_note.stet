// A reminder that someone keeps about a dish, such as "ask for no peanuts".
import editing { Draft }
import icons { Icon }
import ../../src/ratings
import ../../src/rows { Remark }
import ./layout { Field }
import ./parts { FormButtons, Modal }

pub view NoteText(note: Str) {
  if not note.is_empty() {
    <p class="note"><Icon name={icons.lock}/><span>{note}</span></p>
  }
}

pub view NoteButton(dish_id: Str, dish_name: Str, note: Remark) {
  var is_editing = false

  <button
    class="ghost icon"
    aria-label="Your note about {dish_name}"
    data-tip="Note to self"
    on.click={@is_editing = true}
  >
    <Icon name={icons.notebook_pen}/>
  </button>
  if @is_editing {
    <Modal title={dish_name} on.close={@is_editing = false}>
      <NoteForm dish_id={dish_id} note={note} on.close={@is_editing = false}/>
    </Modal>
  }
}

view NoteForm(dish_id: Str, note: Remark, on.close) {
  var draft = Draft.of(note)

  <form
    edits={edit @draft}
    key={dish_id}
    data-never-store=""
    on.submit={
      await Server.ratings.set_note(dish_id, form)
      on.close()
    }
  >
    <Field
      label="A note that only you can see"
      value={edit @draft}
      placeholder="Ask for no peanuts"
      autofocus
    />
    <FormButtons submit="Save" on.cancel={on.close()}/>
  </form>
}
