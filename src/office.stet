// The office's time zone, which says when one day's lunch gives way to the next.
import calls { Edit }
import text_search
import tzdata
import server/backend { Staff, Tx }
import ./state { State }

export query time_zone(_: Staff, db: State) -> Text { db.time_zone }

// A search is read again for each zone, so a long one would hold up other callers.
pub type ZoneSearch = Text where it.size <= 100, "No time zone has so long a name."

export query find_time_zones(_: Staff, typed: ZoneSearch) -> List<Text> {
  wanted = typed.trim().replace(" ", "_")
  var found = tzdata.names().filter(name => text_search.contains(name, wanted))
  found.truncate(20)
  found
}

// The name is none if its field was cleared.
export mutation set_time_zone(_: Staff, edit db: State, edit tx: Tx, change: Edit<Text?>) -> Text? {
  claim if db.day_at(tx.now) == old db.day_at(tx.now) { identical(db.ticks, old db.ticks) }

  name = change.over(db.time_zone) else ""
  if tzdata.load(name) is none {
    fail calls.invalid("Choose a time zone such as Europe/Berlin.")
  }

  earlier_day = db.day_at(tx.now)
  db.time_zone = name
  if db.day_at(tx.now) != earlier_day {
    db.ticks.clear()
    db.picks.clear()
  }

  name
}
