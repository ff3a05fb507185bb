// A user's own account.
import widgets/toasts
import ../../share/names { isolated }
import ../../src/account
import ./layout { Field, Shell }

view AccountScreen() at "/account" in Shell {
  live me = await Server.account.me()

  <title>"Your account"</title>
  <main class="flow narrow">
    <hgroup>
      <h1>"Your account"</h1>
      <p>
        if @me.is_director { "You're a finance director." } else { "You're a project lead." }
      </p>
    </hgroup>
    <div class="card">
      <p>"Your name is " <strong>{isolated(@me.name)}</strong> "."</p>
      <small class="muted">
        if @me.is_director {
          <a href="/people">"Change it at People."</a>
        } else {
          "Ask a finance director to change it."
        }
      </small>
    </div>
    <PasswordForm/>
  </main>
}

view PasswordForm() {
  <form
    class="card"
    on.submit={
      await Server.account.change_password(form)
      form.reset()
      toasts.show("Your password has been changed.", kind: :success)
    }
  >
    <Field
      label="Current password"
      name="old_password"
      type="password"
      required
      autocomplete="current-password"
    />
    <Field
      label="New password"
      name="new_password"
      type="password"
      required
      autocomplete="new-password"
    />
    <footer><button>"Change password"</button></footer>
  </form>
}
