// The first screen.
import ./layout { Shell }

view PermitsScreen() at "/" in Shell {
  <h1>"Permits"</h1>
  <p class="empty">"There are no permits yet."</p>
}
