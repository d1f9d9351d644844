// A user's own account.
import editing { Draft }
import widgets/toasts
import ../../src/account { Me }
import ./layout { Field, Shell }

view AccountScreen() at "/account" in Shell {
  live me = await Server.account.me()

  <title>"Your account"</title>
  <h1>"Your account"</h1>
  <div class="stack account">
    <NameForm me={@me}/>
    <PasswordForm/>
  </div>
}

view NameForm(me: Me) {
  var name = Draft.of(me.name)

  <form
    class="card"
    edits={edit @name}
    key={me.id}
    on.submit={
      await Server.account.rename(form)
      toasts.show("Your name has been changed.", kind: :success)
    }
  >
    <Field label="Name" value={edit @name} required autocomplete="name"/>
    <button>"Change name"</button>
  </form>
}

view PasswordForm() {
  <form
    class="card"
    on.submit={
      await Server.account.change_password(form)
      form.reset()
      toasts.show("Your password has been changed.", kind: :success)
    }
  >
    <Field
      label="Current password"
      name="old_password"
      type="password"
      required
      autocomplete="current-password"
    />
    <Field
      label="New password"
      name="new_password"
      type="password"
      required
      autocomplete="new-password"
    />
    <button>"Change password"</button>
  </form>
}
