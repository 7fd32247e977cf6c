// The page. Each screen is a view with an address. Its file has to be imported here.
import calls { CallError }
import site
import widgets/dialog
import widgets/relative_time
import ../../src/absence
import ../../src/people
import ./creature_art { Portrait }
import ./layout { Root }
import ./account_screen
import ./game_screen
import ./home_screen
import ./join_screen
import ./people_screen
import ./reset_screens
import ./rules_screen
import ./welcome { Welcome }

// A press can land on a button that has only just appeared, so on no screen does a press alone send
// a player away, delete an invitation, disable an account or change a role.
claim before Server.absence.hurry(_, _, _) { dialog.confirm returned true }
claim before Server.people.withdraw(_) { dialog.confirm returned true }
claim before Server.people.set_role(_, _) { dialog.confirm returned true }

claim before Server.people.set_disabled(_, is_disabled) {
  if is_disabled { dialog.confirm returned true }
}

// A device's clock may be wrong, so nothing goes by it but words such as "2 minutes ago".
claim never uses Clock.now except [relative_time.RelativeTime]

// The page uses Stet's default settings.
const config = site.Config {}

// This takes a screen's place if there's no such address, or if a query that the screen awaits is
// refused.
view ErrorPage(error: CallError) at else in Root {
  // If a session has just ended, the layout is already offering a sign-in.
  if error.kind is :signed_out and not Server.session_ended {
    <Welcome/>
  } else {
    <div class="lost">
      <Portrait creature={:anglerfish}/>
      <h1>{error.message}</h1>
      <a class="button" href="/">"Back to your games"</a>
    </div>
  }
}
