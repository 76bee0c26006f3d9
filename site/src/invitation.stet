// Inviting friends, and the screen that an invitation's link opens.
import browser
import calls { CallError }
import icons { Icon }
import router
import widgets/dialog
import widgets/toasts
import ../../share/refusals
import ../../src/guests
import ../../src/parties { PartyView }
import ./elephant { Elephant }
import ./layout { Field, Shell }

pub view InviteCard(party: PartyView) {
  <section class="card stack">
    <h2>"Invite your friends"</h2>
    <p class="muted">"Send them the link, or read out this code."</p>
    <p class="code">{party.code}</p>
    <button on.click={await copy_link(party.code)}><Icon name={icons.link}/>"Copy the link"</button>
    if party.is_host {
      <button class="ghost" on.click={await change_code(party.id)}>
        <Icon name={icons.refresh_cw}/>"Change the code"
      </button>
    }
  </section>
}

fn change_code(party_id: Text) {
  if await dialog.confirm(
    "Change the invitation code?",
    detail: "The old code and link will stop working. Everyone on the guest list stays.",
    accept: "Change it",
    is_destructive: true,
  ) {
    await Server.parties.change_code(party_id)
  }
}

fn copy_link(code: Text) {
  link: Text = "{window.origin}/join/{code}"
  if await Clipboard.write(link) {
    toasts.show("The link is copied.", kind: :success)
  } else {
    toasts.show("Your browser wouldn't copy it. The link is {link}", duration: 0s)
  }
}

view InvitationScreen(code: Text) at "/join/{code}" in Shell {
  live invitation = await Server.guests.invitation(code)

  <title>"You're invited"</title>
  <main class="flow narrow">
    <div class="wallpaper invitation">
      <Elephant width="170"/>
      <p class="eyebrow">"{@invitation.host} invites you to"</p>
      <h1>{@invitation.party_name}</h1>
      <p>"{@invitation.guest_count.with_noun("guest", "guests")} so far, and one elephant."</p>
      <AcceptForm code={code} is_accepted={@invitation.is_accepted}/>
    </div>
  </main>
}

view AcceptForm(code: Text, is_accepted: Bool) {
  live new_name = name_prompt()

  <form
    on.submit={
      id = await Server.guests.join(code, form) catch error {
        await @new_name.ask_if_taken(error)
        fail error
      }

      router.replace("/parties/{id}")
    }
  >
    if @new_name.is_asking and not is_accepted { <div class="card"><NewNameField/></div> }
    <button class="cheerful">
      if is_accepted { "Back to the party" } else { "Join the party" }
    </button>
  </form>
}

// For a form that joins a party, which draws a NewNameField once their name turns out to be taken.
pub helper name_prompt() {
  pub var is_asking = false

  pub fn ask_if_taken(refusal: CallError) {
    if refusal.code != refusals.name_taken { return }
    @is_asking = true
    _ = await Window.next_frame()  // so that the field is there to show the reason
  }

  pub fn dismiss() { @is_asking = false }
}

pub view NewNameField() {
  <div class="stack new-name">
    <Field label="Another name" name="name" required autofocus autocomplete="nickname"/>
    <small class="muted">"This will be your name at all of your parties."</small>
  </div>
}
