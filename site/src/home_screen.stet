// The first screen, which lists someone's parties and lets them throw or join another.
import router
import ../../src/account
import ../../src/guests
import ../../src/parties { PartyCard }
import ./elephant { Elephant }
import ./invitation { NewNameField, name_prompt }
import ./layout { Field, Shell }

view HomeScreen() at "/" in Shell {
  live name = await Server.account.my_name()
  live cards = await Server.parties.mine()

  <main class="flow">
    <div class="wallpaper greeting">
      <hgroup>
        <h1>"Hello, {@name}"</h1>
        <p>"Lovely to see you. Pay no attention to the lamp."</p>
      </hgroup>
      <Elephant class="mascot"/>
    </div>
    if not @cards.is_empty() {
      <h2>"Your parties"</h2>
      <ul class="parties">
        for card in @cards { <PartyLink card={card}/> }
      </ul>
    }
    <div class="columns">
      <ThrowForm/>
      <CodeForm/>
    </div>
  </main>
}

view ThrowForm() {
  <form
    class="card"
    on.submit={
      id = await Server.parties.create(form)
      form.reset()
      router.push("/parties/{id}")
    }
  >
    <h2>"Be the host"</h2>
    <Field label="Party name" name="name" placeholder="Friday at mine" required autocomplete="off"/>
    <button class="primary">"Throw a party"</button>
  </form>
}

view CodeForm() {
  live new_name = name_prompt()

  <form
    class="card"
    on.submit={
      id = await Server.guests.join(form) catch error {
        await @new_name.ask_if_taken(error)
        fail error
      }

      form.reset()
      router.push("/parties/{id}")
    }
  >
    <h2>"Be a guest"</h2>
    <Field
      label="Invitation code"
      name="code"
      placeholder="KWZP-BRTM-DXLF"
      required
      autocomplete="off"
      autocapitalize="characters"
      on.input={@new_name.dismiss()}
    />
    if @new_name.is_asking { <NewNameField/> }
    <button>"Join"</button>
  </form>
}

view PartyLink(card: PartyCard) {
  <li>
    <a class="card" href="/parties/{card.id}" aria-label={card.name}>
      <h3>{card.name}</h3>
      <p class="muted">"Hosted by {card.host} · {card.guest_count.with_noun("guest", "guests")}"</p>
    </a>
  </li>
}
