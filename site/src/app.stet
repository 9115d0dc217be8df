// The page. Each screen is a view with an address, in one of the files that's imported here.
import calls { CallError }
import router
import site
import ../../src/account
import ./layout { Layout, Shell }
import ./account_screen
import ./desk_screen
import ./list_screen
import ./order_screen
import ./orders_screen
import ./people_screen
import ./plan_screen
import ./reset_screens
import ./review_screen
import ./welcome { Welcome }

const config = site.Config {}

view Home() at "/" in Shell {
  live is_clerk = await Server.account.is_clerk()

  task go_to_work {
    if @is_clerk { router.replace("/desk") } else { router.replace("/plan") }
  }
}

// This takes a screen's place if there's no such address, or if a query that the screen awaits is
// refused.
view ErrorPage(error: CallError) at else in Layout {
  // If a session has just ended, the layout is already offering a sign-in.
  if error.kind is :signed_out and not Server.session_ended {
    <Welcome/>
  } else {
    <main class="flow narrow">
      <h1>{error.message}</h1>
      <a href="/">"Go to the first page"</a>
    </main>
  }
}
