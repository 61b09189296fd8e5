// The page. Each screen is a view with an address. To add one, write it in a file of its own and
// import that file here.

// No press or entry may break a `where`, an index or a sum, in any screen.
must only panic explicitly

import calls { CallError }
import site
import ./layout { Layout }
import ./account_screen
import ./cards_screen
import ./history_screen
import ./loans_screen
import ./people_screen
import ./reset_screens
import ./rules_screen
import ./shelf_screen
import ./sign_in { Welcome }
import ./tub_screen

// The page uses Stet's default settings.
const config = site.Config {}

// This takes a screen's place if there's no such address, or if a query that the screen awaits is
// refused.
view ErrorPage(error: CallError) at else in Layout {
  <main class="flow narrow">
    // If a session has just ended, the layout is already offering a sign-in.
    if error.kind is :signed_out and not Server.session_ended {
      <Welcome/>
    } else {
      <h1>{error.message}</h1>
      <a href="/">"Back to the shelf"</a>
    }
  </main>
}
