// A user's own account.
import calls { Edit }
import editing { Draft }
import widgets/toasts
import ../../src/account
import ../../src/names { UserName }
import ./layout { Field, Shell }

view AccountScreen() at "/account" in Shell {
  live name = await Server.account.my_name()

  <title>"Your account"</title>
  <h1>"Your account"</h1>
  <NameForm name={Text(@name)}/>
  <PasswordForm/>
}

view NameForm(name: UserName) {
  var draft = Draft.of(name)

  // A refusal that names the Edit's own parameter is shown at the form's end. So here that isn't
  // called `name`, and the fieldset gets the refusal.
  fn rename(change: Edit<UserName>) { _ = await Server.account.rename(change) }

  // A form's key says which record it edits, so that unsaved typing is only put back into the same
  // one, as after a reload. This form always edits the reader's own name, so any constant will do.
  <form
    class="card short-form"
    edits={edit @draft}
    key={1}
    on.submit={
      await rename(form)
      toasts.show("Your name has been changed.", kind: :success)
    }
  >
    <fieldset name="name">
      <Field
        label="The name on your patches"
        value={edit @draft}
        required
        autocomplete="name"
        dir="auto"
      />
    </fieldset>
    <button>"Change name"</button>
  </form>
}

view PasswordForm() {
  var is_changed = false

  <form
    class="card short-form"
    on.submit={
      @is_changed = false
      await Server.account.change_password(form)
      form.reset()
      @is_changed = true
    }
  >
    <Field
      label="Current password"
      name="old_password"
      type="password"
      required
      autocomplete="current-password"
    />
    <Field
      label="New password"
      name="new_password"
      type="password"
      required
      autocomplete="new-password"
    />
    <button>"Change password"</button>
    <p role="status">
      if @is_changed { "Your password has been changed." }
    </p>
  </form>
}
