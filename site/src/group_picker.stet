// The list where people tick who is coming.
import avatar { Avatar }
import ../../src/group { Coworker, Roster }
import ./standing_picks { agrees_to_drop_picks }

pub view GroupPicker(roster: Roster, pickers: [Text]) {
  // A tick shows at once, and goes back if it isn't saved.
  live coworkers = roster.coworkers.map(coworker => {
    var shown = copy coworker
    for call in Server.group.set_coming.pending {
      if call.args.person_ids.has(coworker.id) { shown.is_coming = call.args.is_coming }
    }

    shown
  })

  live coming = @coworkers.filter(it => it.is_coming).map(it => it.id)
  live staying = @coworkers.filter(it => not it.is_coming).map(it => it.id)

  // The screen may change during the question, so this keeps to the day and the people at the
  // press.
  fn untick_everyone() {
    (day, ids) = (roster.day, copy @coming)
    if await agrees_to_drop_picks("Untick everyone?", pickers) {
      Server.group.set_coming(day, ids, false)
    }
  }

  <aside class="card group" aria-label="Who's coming?">
    <header>
      <h2>"Who's coming?"</h2>
      <span class="count muted">"{@coming.size} of {@coworkers.size}"</span>
    </header>
    <div class="coworkers">
      for coworker in @coworkers {
        <label>
          <input
            type="checkbox"
            aria-label="{coworker.name} is coming"
            checked={coworker.is_coming}
            on.change={Server.group.set_coming(roster.day, [coworker.id], checked)}
          />
          <Avatar name={coworker.name} class="face"/>
          <span class="name">
            {coworker.name}
            if coworker.is_me { <span class="muted">" (you)"</span> }
          </span>
        </label>
      }
    </div>
    <div class="row">
      <button
        class="small"
        disabled={@staying.is_empty()}
        on.click={Server.group.set_coming(roster.day, @staying, true)}
      >
        "Everyone"
      </button>
      <button class="small" disabled={@coming.is_empty()} on.click={await untick_everyone()}>
        "Nobody"
      </button>
    </div>
  </aside>
}
