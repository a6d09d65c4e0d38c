// The first screen.
import ./layout { Shell }

view TodayScreen() at "/" in Shell {
  <main class="flow"><h1>"Today"</h1></main>
}
