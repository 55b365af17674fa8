// Shares a broadcast mast's yearly cost among its tenants.
import icons { Icon }
import ./example
import ./stage { Stage }

view Page() {
  <div class="app">
    <header>
      <h1><Icon name={icons.radio_tower}/>"Who Pays for the Mast"</h1>
    </header>
    <main>
      <Stage arrangement={example.arrangement()}/>
    </main>
  </div>
}
