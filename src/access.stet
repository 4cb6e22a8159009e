// Who may see what. Everyone who is signed in shares the menus, the stars and the day's lunch, and
// an export that's only for organizers takes `Staff`. That leaves the notes, which are private.
import server/backend { User }
import server/private_rows
import ./rows { Remark }
import ./state { State }

// Returns the user's own note about a dish, or "" if they have none.
pub fn own_note(db: State, user: User, dish_id: Str) -> Remark {
  claim if result != "" { db.notes.row((dish_id, user.id))?.owner == user.id }

  stored = db.notes.get((dish_id, user.id)) else return ""
  stored.read(private_rows.read_as(user.id))?.text else ""
}
