import site
import widgets/dialog
import ./art/screens { Screens }
import ./views/caption { Caption }
import ./views/masthead { Masthead }
import ./views/notebook { Notebook }
import ./views/picture { Picture }
import ./views/strip { Strip }
import ./save
import ./state

const config = site.Config { base: "./" }

// Forgetting a morning is the one thing that can't be taken back, so no handler does it unasked.
claim before save.forget(_) { dialog.confirm returned true }

view Page() {
  <main class="sheet light">
    <Screens their_ink={state.their_ink}/>
    <Masthead/>
    <Picture/>
    <Caption/>
    <Notebook/>
    <Strip/>
  </main>
}
