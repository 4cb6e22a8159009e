// Who may see what. Everyone who is signed in shares the menus, the stars and the day's lunch, and
// an export that's only for organizers takes `Staff`. That leaves the notes, which are private. No
// other module can name their table, even to count its rows, so exports go through these methods.
part of state

// Returns the user's own note about a dish, or "" if they have none.
pub fn State.own_note(self, user: User, dish_id: Str) -> Remark fails nothing {
  claim if result != "" { @notes.row((dish_id, user.id))?.owner == user.id }

  stored = @notes.get((dish_id, user.id)) else return ""
  stored.read(private_rows.read_as(user.id))?.text else ""
}

// A blank note is removed.
pub fn State.set_own_note(edit self, user: User, dish_id: Str, text: Remark) fails nothing {
  if text.is_blank() {
    @notes.remove((dish_id, user.id))
  } else {
    @notes.put((dish_id, user.id), Private(user.id, Note { text }))
  }
}

pub fn State.remove_notes_about(edit self, dish_id: Str) fails nothing {
  _ = @notes.remove_range(:under(dish_id))
}

// These two are for proofs in other modules, which can't name the table.
pub spec fn State.has_no_notes_about(self, dish_id: Str) -> Bool {
  @notes.count_in(:under(dish_id)) == 0
}

pub spec fn State.lost_only_notes_of_deleted_dishes(self, before: State) -> Bool {
  every key: (Text, Text) {
    identical(@notes.row(key), before.notes.row(key))
      or (@notes.row(key) is none and @dishes.row(key.0) is none)
  }
}

// Adding, changing or removing someone else's note makes no difference to what a user can read.
// Nothing calls this, but `stet prove` proves it.
pub fn hides_other_notes(
  edit db: State,
  user: User,
  asked_id: Str,
  writer_id: Str,
  dish_id: Str,
  note: Private<Note>?,
) -> Bool fails nothing {
  claim result

  if writer_id == user.id { return true }
  before = db.own_note(user, asked_id)
  match note {
    some(written) => db.notes.put((dish_id, writer_id), written)
    none => db.notes.remove((dish_id, writer_id))
  }

  db.own_note(user, asked_id) == before
}
