// The first screen, which lists someone's parties and lets them throw or join another.
import router
import ../../share/refusals
import ../../src/account
import ../../src/guests
import ../../src/parties { PartyCard }
import ./elephant { Elephant }
import ./invitation { NewNameField }
import ./layout { Field, Shell }

view HomeScreen() at "/" in Shell {
  live name = await Server.account.my_name()
  live cards = await Server.parties.mine()

  <main class="flow">
    <div class="wallpaper greeting">
      <hgroup>
        <h1>"Hello, {@name}"</h1>
        <p>"Lovely to see you. Pay no attention to the lamp."</p>
      </hgroup>
      <Elephant class="mascot"/>
    </div>
    if not @cards.is_empty() {
      <h2>"Your parties"</h2>
      <ul class="parties">
        for card in @cards { <PartyLink card={card}/> }
      </ul>
    }
    <div class="columns">
      <ThrowForm/>
      <CodeForm/>
    </div>
  </main>
}

view ThrowForm() {
  <form
    class="card"
    on.submit={
      id = await Server.parties.create(form)
      form.reset()
      router.push("/parties/{id}")
    }
  >
    <h2>"Be the host"</h2>
    <Field label="Party name" name="name" placeholder="Friday at mine" required autocomplete="off"/>
    <button class="primary">"Throw a party"</button>
  </form>
}

view CodeForm() {
  var is_name_taken = false

  <form
    class="card"
    on.submit={
      id = await Server.guests.join(form) catch error {
        if error.code == refusals.name_taken {
          @is_name_taken = true
          _ = await Window.next_frame()  // so that the field is there to show the reason
        }

        fail error
      }

      form.reset()
      router.push("/parties/{id}")
    }
  >
    <h2>"Be a guest"</h2>
    <Field
      label="Invitation code"
      name="code"
      placeholder="KWZP-BRTM-DXLF"
      required
      autocomplete="off"
      autocapitalize="characters"
      on.input={@is_name_taken = false}
    />
    if @is_name_taken { <NewNameField/> }
    <button>"Join"</button>
  </form>
}

view PartyLink(card: PartyCard) {
  <li>
    <a class="card" href="/parties/{card.id}" aria-label={card.name}>
      <h3>{card.name}</h3>
      <p class="muted">"Hosted by {card.host} · {card.guest_count.with_noun("guest", "guests")}"</p>
    </a>
  </li>
}
