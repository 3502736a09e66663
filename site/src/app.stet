// An agreement form for neighbors who share a car. The rules are in rules/, what's been entered is
// in draft.stet, and each screen has a file in views/.
import ./views/agreement_screen
import ./views/board_screen
import ./views/frame { Frame }
import ./views/neighbors_screen
import ./views/questions_screen
import ./views/shared_screen
import ./views/situation_screen
import ./views/welcome_screen

view Missing() at else in Frame {
  <title>"Nothing here"</title>
  <main class="flow narrow">
    <h1>"There's nothing at this address"</h1>
    <p><a href="/">"Go back to the start"</a></p>
  </main>
}
