// A user's own account.
import editing { Draft }
import widgets/toasts
import ../../src/account
import ./layout { Field, Shell }

view AccountScreen() at "/account" in Shell {
  live name = await Server.account.my_name()

  <title>"Your account"</title>
  <h1>"Your account"</h1>
  <div class="columns">
    <div><NameForm name={@name}/></div>
    <div><PasswordForm/></div>
  </div>
}

view NameForm(name: account.UserName) {
  var draft = Draft.of(name)

  // An error can't name a field that's the whole of its draft, so this view shows it there.
  var refusal: Text? = none

  <form
    class="card"
    edits={edit @draft}
    key={1}
    on.submit={
      @refusal = none
      await Server.account.rename(form) catch error {
        if error.field != "name" { fail error }
        @refusal = error.message
        return
      }

      toasts.show("Your name has been saved.", kind: :success)
    }
  >
    <div>
      <label>
        "The name that coworkers see"
        <input
          value={edit @draft}
          required
          aria-invalid={if @refusal is not none { "true" }}
          aria-describedby={if @refusal is not none { "name-refusal" }}
          on.input={@refusal = none}
        />
      </label>
      if @refusal is some(refusal) {
        <small id="name-refusal" class="field-error" role="alert">{refusal}</small>
      }
    </div>
    <button>"Save name"</button>
  </form>
}

view PasswordForm() {
  var is_changed = false

  <form
    class="card"
    on.submit={
      @is_changed = false
      await Server.account.change_password(form)
      form.reset()
      @is_changed = true
    }
  >
    <Field
      label="Current password"
      name="old_password"
      type="password"
      required
      autocomplete="current-password"
    />
    <Field
      label="New password"
      name="new_password"
      type="password"
      required
      autocomplete="new-password"
    />
    <button>"Change password"</button>
    <p role="status">
      if @is_changed { "Your password has been changed." }
    </p>
  </form>
}
