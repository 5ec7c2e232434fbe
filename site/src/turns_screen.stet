// The week's turns.
import ../../src/canal
import ./layout { Layout }

view TurnsScreen() at "/" in Layout {
  live is_published = await Server.canal.is_published()

  if not @is_published { <h1>"There are no turns yet"</h1> }
  <button on.click={Server.sign_out("/")}>"Sign out"</button>
}
