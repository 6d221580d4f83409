import site
import ./art/screens { Screens }
import ./views/caption { Caption }
import ./views/masthead { Masthead }
import ./views/notebook { Notebook }
import ./views/picture { Picture }
import ./views/strip { Strip }
import ./state

const config = site.Config { base: "./" }

view Page() {
  <main class="sheet light">
    <Screens their_ink={state.their_ink}/>
    <Masthead/>
    <Picture/>
    <Caption/>
    <Notebook/>
    <Strip/>
  </main>
}
