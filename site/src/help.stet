// The rules in plain words, for the owner to read or to show to a tenant.
import widgets/dialog

pub view HelpDialog(keys: view(), on.close) {
  <dialog.Dialog class="help" aria-labelledby="help-title" on.close={on.close()}>
    <h2 id="help-title" tabindex="-1" autofocus>"How the bills are worked out"</h2>
    <p>
      "The sliders divide the mast's yearly cost into three pots, and each pot has its own rule."
    </p>
    <h3><i class="swatch fill-height"></i>"Height needed"</h3>
    <p>
      "Each section is split equally among the tenants with an antenna in it or above it, however many they have. The owner pays for the sections at the top that nobody needs."
    </p>
    <h3><i class="swatch fill-wind"></i>"Wind leverage"</h3>
    <p>
      "The wind bends the mast more when it pushes on something large or high up. So each antenna counts by its wind area times the height of its middle."
    </p>
    <h3><i class="swatch fill-power"></i>"Electricity used"</h3>
    <p>
      "Each antenna counts by the kilowatts that it draws. If nobody draws any, the owner pays."
    </p>
    <h3>"Odd centavos"</h3>
    <p>
      "They go to the shares that rounding cut the most, so the bills always add up to the cost exactly."
    </p>
    <h3>"Months"</h3>
    <p>
      "For each month, the year's cost is shared as if only that month's tenants were on the mast, and the month bills a twelfth of each share. A share's odd centavos are dealt one to a month, carrying on where the share before it stopped. A yearly bill is the sum of its twelve months."
    </p>
    <h3>"Keys"</h3>
    <p>
      "Once an antenna has the focus, the arrow keys move it by a meter or to the next face. With Shift, it moves by five meters. A newcomer's three antennas move together, and only up or down."
    </p>
    keys()
    <footer><button class="primary" on.click={on.close()}>"Done"</button></footer>
  </dialog.Dialog>
}
