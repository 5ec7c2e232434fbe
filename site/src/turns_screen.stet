// The week's turns.
import ../../src/canal
import ./layout { Shell }

view TurnsScreen() at "/" in Shell {
  live overview = await Server.canal.overview()

  if not @overview.is_published {
    <h1>"There are no turns yet"</h1>
    if @overview.is_officer { <a href="/setup">"List the farms"</a> }
  }
}
