// The page. Each screen is a view with an address, in one of the files that's imported here.
import calls { CallError }
import icons { Icon }
import site
import ./layout { Layout }
import ./account_screen
import ./people_screen
import ./reset_screens
import ./sign_in { SignInForm }
import ./table_screen
import ./tables_screen

const config = site.Config {}

// This takes a screen's place if there's no such address, or if a query that the screen awaits is
// refused.
view ErrorPage(error: CallError) at else in Layout {
  // If a session has just ended, the layout is already offering a sign-in.
  if error.kind is :signed_out and not Server.session_ended {
    <Welcome/>
  } else {
    <main class="flow narrow">
      <h1>{error.message}</h1>
      <a href="/">"Go to your tables"</a>
    </main>
  }
}

view Welcome() {
  <main class="welcome">
    <div class="stack">
      <Icon name={icons.scale}/>
      <h1>"Tax Rule Gap Finder"</h1>
      <p>
        "One rule ends under $60,000. The next begins over it. What does Dana owe, who earns exactly $60,000.00?"
      </p>
      <p class="muted">
        "Draft a tax table, and meet the households that it forgets or contradicts itself about, until everyone has exactly one outcome."
      </p>
    </div>
    <SignInForm/>
  </main>
}
