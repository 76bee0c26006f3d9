// What a visitor sees at any address, until they sign in.
import router
import ./elephant { Elephant }
import ./how_to_play { Steps }
import ./sign_in { SignInForm }

pub view Welcome() {
  live is_invited = router.segments().first() == "join"

  <main class="flow welcome">
    <div class="wallpaper hero">
      <div class="pitch">
        <Elephant class="mascot"/>
        <h1>"Don't Mention the Elephant"</h1>
        <p>
          if @is_invited {
            "You're invited to a party. Tell us who you are, and we'll show you in."
          } else {
            "Everyone knows the awkward subject but you. Work it out from what they won't talk about."
          }
        </p>
      </div>
      <SignInForm is_new={@is_invited}/>
    </div>
    <Steps/>
  </main>
}
