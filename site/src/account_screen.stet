// A user's own account.
import ../../src/account
import ./layout { Field, Narrow }
import ./unsaved_closing

view AccountScreen() at "/account" in Narrow {
  live profile = await Server.account.profile()
  var is_changed = false

  <title>"Your account"</title>
  <header>
    <hgroup><h1>{@profile.name}</h1><p>{@profile.role.title}</p></hgroup>
    <button on.click={if await unsaved_closing.may_sign_out() { Server.sign_out("/") }}>
      "Sign out"
    </button>
  </header>
  <form
    class="card"
    on.submit={
      @is_changed = false
      await Server.account.change_password(form)
      form.reset()
      @is_changed = true
    }
  >
    <Field
      label="Current password"
      name="old_password"
      type="password"
      required
      autocomplete="current-password"
    />
    <Field
      label="New password"
      name="new_password"
      type="password"
      required
      autocomplete="new-password"
    />
    <button class="primary">"Change password"</button>
    <p role="status">
      if @is_changed { "Your password has been changed." }
    </p>
  </form>
}
