// The organizers' screen. For anyone else its queries are refused, and they get the error page.
import avatar { Avatar }
import icons { Icon }
import widgets/menus
import widgets/toasts
import ../../src/account
import ../../src/office
import ../../src/people { Person }
import ../../src/roles { Role }
import ./layout { Field, Shell }
import ./time_zone_form { TimeZoneForm }

view OfficeScreen() at "/office" in Shell {
  live everyone = await Server.people.list()
  live is_admin = await Server.account.is_admin()
  live time_zone = await Server.office.time_zone()

  <title>"Office"</title>
  <header>
    <hgroup>
      <h1>"Office"</h1>
      <p>"Coworkers rate dishes and plan lunch. Organizers also keep the menus."</p>
    </hgroup>
  </header>
  <div class="with-aside">
    <ul class="list">
      for person in @everyone { <PersonRow person={person} is_admin={@is_admin}/> }
    </ul>
    <div class="stack">
      <InviteForm is_admin={@is_admin}/>
      <TimeZoneForm saved={@time_zone}/>
    </div>
  </div>
}

view InviteForm(is_admin: Bool) {
  <form
    class="card"
    on.submit={
      await Server.people.invite(form)
      form.reset()
      toasts.show("The invitation is on its way.", kind: :success)
    }
  >
    <h2>"Invite someone"</h2>
    <Field label="Their name" name="name" required autocomplete="off"/>
    <Field label="Their email" name="email" type="email" required autocomplete="off"/>
    <label>
      "Their role"
      <select name="role">
        for role in Role.all.filter(it => is_admin or it is :coworker) key role {
          <option value={role}>{role.name}</option>
        }
      </select>
    </label>
    if is_admin {
      <small class="muted">"An admin can demote or disable any other admin, including you."</small>
    }
    <button class="primary">"Invite"</button>
  </form>
}

view PersonRow(person: Person, is_admin: Bool) {
  <li tabindex="-1">
    <Avatar name={person.name}/>
    <div>
      {person.name}
      <small>{person.email}</small>
      if person.is_invited { <InvitationStatus person={person}/> }
    </div>
    if person.is_disabled { <span class="badge danger">"disabled"</span> }
    if person.is_invited { <span class="badge wide-only">"invited"</span> }
    if person.role is not :coworker { <span class="badge primary">{person.role.name}</span> }
    if person.may_change { <PersonActions person={person} is_admin={is_admin}/> }
  </li>
}

view InvitationStatus(person: Person) {
  <small class="invitation">
    "Invited by {person.invited_by else "an unknown sender"}."
    if person.has_link_ended { <span class="danger">" Their link has ended."</span> }
  </small>
}

view PersonActions(person: Person, is_admin: Bool) {
  <menus.Menu class="ghost icon" aria-label="Manage {person.email}">
    view label() { <Icon name={icons.ellipsis}/> }
    for role in Role.all.filter(it => is_admin and it != person.role) key role {
      <menus.MenuItem on.click={await Server.people.set_role(person.id, role)}>
        "Make {role.name}"
      </menus.MenuItem>
    }
    <menus.MenuItem on.click={await Server.people.set_disabled(person.id, not person.is_disabled)}>
      if person.is_disabled { "Enable" } else { "Disable" }
    </menus.MenuItem>
    if person.is_invited and not person.is_disabled {
      <menus.MenuItem
        on.click={
          await Server.people.invite_again(person.id)
          toasts.show("A new link is on its way.", kind: :success)
        }
      >
        "Invite again"
      </menus.MenuItem>
    }
    if person.is_invited {
      <menus.MenuItem on.click={await Server.people.withdraw(person.id)}>
        "Withdraw invitation"
      </menus.MenuItem>
    }
  </menus.Menu>
}
