// The page. Each screen is a view with an address, in one of the files that's imported here.
import calls { CallError }
import site
import ./elephant { Elephant }
import ./layout { Layout }
import ./account_screen
import ./home_screen
import ./party_screen
import ./welcome { Welcome }

const config = site.Config {}

// This takes a screen's place if there's no such address, or if a query that the screen awaits is
// refused.
view ErrorPage(error: CallError) at else in Layout {
  // If a session has just ended, the layout is already offering a sign-in.
  if error.kind is :signed_out and not Server.session_ended {
    <Welcome/>
  } else {
    <main class="flow narrow">
      <div class="empty">
        <Elephant width="160"/>
        <h1>"Well, this is awkward"</h1>
        <p>{error.message}</p>
        <a class="button" href="/">"Go to your parties"</a>
      </div>
    </main>
  }
}
