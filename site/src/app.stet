// Shares a broadcast mast's yearly cost among its tenants.
import icons { Icon }
import widgets/toasts
import widgets/tooltips
import ./bills_panel { BillsPanel }
import ./sliders { Sliders }
import ./stage { Stage }
import ./toolbar { Toolbar }

view Page() {
  <div class="app" on.keydown={toolbar.press(event)}>
    <header>
      <h1><Icon name={icons.radio_tower}/>"Who Pays for the Mast"</h1>
      <Toolbar/>
    </header>
    <main>
      <Stage/>
      <div class="stack">
        <Sliders/>
        <BillsPanel/>
      </div>
    </main>
    <toasts.ToastList/>
    <tooltips.Tooltips/>
  </div>
}
