// The first screen.
import ./layout { Shell }

view Home() at "/" in Shell {
  <h1>"Field books"</h1>
  <p class="empty">"There are no field books yet."</p>
}
