// Signing in and joining. Either one loads the page afresh, at the same address.
import calls
import ../../src/account
import ./layout { Field }

pub view SignInForm(is_new: Bool = false) {
  var is_joining = is_new

  <div class="card stack sign-in">
    <h2>
      if @is_joining { "Come on in" } else { "Welcome back" }
    </h2>
    if @is_joining {
      <JoinForm/>
    } else {
      <form on.submit={await Server.account.sign_in(form)}>
        <UsernameField/>
        <Field
          label="Password"
          name="password"
          type="password"
          required
          autocomplete="current-password"
        />
        <button class="primary">"Sign in"</button>
      </form>
    }
    <button class="ghost" on.click={@is_joining = not @is_joining}>
      if @is_joining { "I already have an account" } else { "I'm new here" }
    </button>
  </div>
}

view JoinForm() {
  action join(name: account.UserName, username: Text, password: Text) {
    skip if running

    await Server.account.join(name, username, password) catch error {
      if error.kind is :uncertain {
        fail calls.invalid("Your account may have been created. Try signing in.")
      }

      fail error
    }
  }

  <form on.submit={join(form)}>
    <Field label="What your friends call you" name="name" required autocomplete="nickname"/>
    <UsernameField/>
    <Field label="Password" name="password" type="password" required autocomplete="new-password"/>
    <button class="primary">"Create my account"</button>
  </form>
}

view UsernameField() {
  <Field label="Username" name="username" required autocomplete="username" autocapitalize="none"/>
}

// For a session that ends while a screen is open. The same member signs in with no reload.
pub view SignInAgain() {
  // Escape does nothing, since there's no screen to go back to.
  <dialog aria-label="Sign in again" class="sign-in-again" on.cancel={}>
    <SignInForm/>

    // This follows the form so that it doesn't get the focus, where a typed space would press it.
    <div class="row">
      <p>"Your session has ended."</p>
      <button class="end" on.click={Nav.reload()}>"Continue as a visitor"</button>
    </div>
  </dialog>
}
