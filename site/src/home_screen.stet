// The first screen, where someone throws a party.
import ../../src/account
import ../../src/parties
import ./layout { Field, Shell }

view HomeScreen() at "/" in Shell {
  live name = await Server.account.my_name()

  <h1>"Hello, {@name}"</h1>
  <button on.click={Server.sign_out("/")}>"Sign out"</button>
  <form
    on.submit={
      _ = await Server.parties.create(form)
      form.reset()
    }
  >
    <Field label="Party name" name="name" required/>
    <button class="primary">"Throw a party"</button>
  </form>
}
