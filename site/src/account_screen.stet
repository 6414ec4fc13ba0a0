// A user's own account.
import editing { Draft }
import widgets/toasts
import ../../src/account { Profile }
import ./layout { Field, Shell }

view AccountScreen() at "/account" in Shell {
  live me = await Server.account.me()

  <title>"Your account"</title>
  <header>
    <h1>"Your account"</h1>
    if @me.is_moderator { <a class="button" href="/people">"People"</a> }
    // This waits for unfinished saves itself, and holds even if the tab is closed meanwhile.
    <button on.click={Server.sign_out("/")}>"Sign out"</button>
  </header>
  <div class="columns">
    <ProfileForm profile={@me.profile}/>
    <PasswordForm/>
  </div>
}

view ProfileForm(profile: Profile) {
  var draft = Draft.of(profile)

  <form
    class="card"
    edits={edit @draft}
    key={1}
    on.submit={
      await Server.account.change_profile(form)
      toasts.show("Your profile has been saved.", kind: :success)
    }
  >
    <h2>"Profile"</h2>
    <Field label="Name" value={edit @draft.name} required autocomplete="name"/>
    <Field label="Boat" value={edit @draft.boat} autocomplete="off"/>
    <label>
      <input type="checkbox" checked={edit @draft.wants_mail}/>
      "Email me questions and answers"
    </label>
    <footer><button class="primary">"Save"</button></footer>
  </form>
}

view PasswordForm() {
  var is_changed = false

  <form
    class="card"
    on.submit={
      @is_changed = false
      await Server.account.change_password(form)
      form.reset()
      @is_changed = true
    }
  >
    <h2>"Password"</h2>
    <Field
      label="Current password"
      name="old_password"
      type="password"
      required
      autocomplete="current-password"
    />
    <Field
      label="New password"
      name="new_password"
      type="password"
      required
      autocomplete="new-password"
    />
    <footer><button>"Change password"</button></footer>
    <p role="status">
      if @is_changed { "Your password has been changed." }
    </p>
  </form>
}
