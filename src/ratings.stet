// A person's own ratings and notes. No export here takes a person's id, so none can reach
// another's.
import calls { Edit }
import server/backend { Tx, User }
import server/private_rows { Private }
import ./access
import ./dishes
import ./rows { Note, Rating, Remark, Stars }
import ./state { State }

// A dish that's off the menu can be rated too, since it may have gone just after it was eaten.
export mutation rate(edit db: State, edit tx: Tx, dish_id: Text, stars: Stars?) {
  _ = dishes.find(db, dish_id)
  if stars is some(given) {
    db.ratings.put((dish_id, tx.user_id), Rating { stars: given, rated_at: tx.now })
  } else {
    db.ratings.remove((dish_id, tx.user_id))
  }
}

// A blank note is removed.
export mutation set_note(user: User, edit db: State, dish_id: Text, note: Edit<Remark>) -> Remark {
  _ = dishes.find(db, dish_id)
  text = note.over(access.own_note(db, user, dish_id))
  if text.is_blank() {
    db.notes.remove((dish_id, user.id))
    return ""
  }

  db.notes.put((dish_id, user.id), Private(user.id, Note { text }))
  text
}
