// What a visitor sees in place of a screen that needs an account.
import router
import ../../share/creatures { Creature }
import ./creature_art { Portrait }
import ./ocean { Flake }
import ./sign_in { SignInForm }

pub view Welcome() {
  <main class="welcome">
    <div class="stack">
      <h1>"Snow on the Seabed"</h1>
      <p class="pitch">
        "Secretly choose a depth. The shallow feeders eat first, and the scraps that they pass over clump into richer meals below. Wait deep for a feast, or for nothing at all."
      </p>
      <div class="scene" aria-hidden="true">
        <SceneRow creature={:jellyfish} pieces={[2, 3, 6, 1, 3, 4, 2]}/>
        <SceneRow creature={:octopus} pieces={[5, 4, 6]}/>
        <SceneRow creature={:anglerfish} pieces={[9]}/>
      </div>
      <a href="/how-to-play">"Learn to play, and try a round"</a>
    </div>
    <div class="stack">
      if router.segments().first() == "join" {
        <p class="alert">
          "You've been invited to a game. Sign in, or create an account, to join it."
        </p>
      }
      <SignInForm/>
    </div>
  </main>
}

view SceneRow(creature: Creature, pieces: List<Int>) {
  <div>
    for i, value in pieces key i { <Flake value={value}/> }
    <Portrait creature={creature}/>
  </div>
}
