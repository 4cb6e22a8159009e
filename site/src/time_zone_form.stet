// Where an organizer says which time zone the office is in.
import editing { Draft }
import widgets/combobox { Option }
import widgets/toasts
import ../../src/office { ZoneSearch }

pub view TimeZoneForm(saved: Text) {
  var draft = Draft.of(some(saved))
  var typed: ZoneSearch = ""
  live found = Server.office.find_time_zones(@typed)

  <form
    class="card"
    edits={edit @draft}
    key={1}
    on.submit={
      await Server.office.set_time_zone(form)
      toasts.show("The time zone has been saved.", kind: :success)
    }
  >
    <h2>"The office's day"</h2>
    <p class="muted">
      "The list of who's coming starts afresh at midnight, or if a new zone changes the date."
    </p>
    <label>
      "Time zone"
      <combobox.SelectField
        value={edit @draft}
        saved={option_for(saved)}
        options={@found.map(names => names.map(name => option_for(name)))}
        on.search={@typed = value.first_bytes(100)}
        required
      />
    </label>
    <button>"Save time zone"</button>
  </form>
}

fn option_for(zone: Str) -> Option { Option { value: zone, label: zone } }
