import ./art/screens { Screens }
import ./views/caption { Caption }
import ./views/notebook { Notebook }
import ./views/picture { Picture }
import ./views/strip { Strip }

view Page() {
  <main class="sheet light">
    <Screens/>
    <header class="masthead">
      <h1>"You Came In, and Then"</h1>
    </header>
    <Picture/>
    <Caption/>
    <Notebook/>
    <Strip/>
  </main>
}
