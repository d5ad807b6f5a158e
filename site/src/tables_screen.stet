// The first screen, which lists the tables that this person may see.
import ../../src/tables
import ./layout { Shell }

view TablesScreen() at "/" in Shell {
  live listed = await Server.tables.list()

  <h1>"Tax tables"</h1>
  <ul class="list">
    for entry in @listed { <li>"{entry.title}, by {entry.author}"</li> }
  </ul>
}
