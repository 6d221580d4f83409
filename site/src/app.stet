import ./art/screens { Screens }
import ./views/notebook { Notebook }
import ./views/picture { Picture }
import ./views/strip { Strip }

view Page() {
  <main class="sheet light">
    <Screens/>
    <header class="masthead">
      <h1>"You Came In, and Then"</h1>
    </header>
    <Picture/>
    <Notebook/>
    <Strip/>
  </main>
}
