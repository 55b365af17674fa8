// Small pieces that several of the page's panels draw.
import ./figures { Reais }
import ./payer { Payer }

// Gives what's inside it the payer's color, and takes up no room itself.
pub view Colored(payer: Payer, children: view()) {
  match payer {
    :tenant(tenant) => <span class="colored color-{tenant.color}">children()</span>
    :owner => <span class="colored color-owner">children()</span>
  }
}

pub view PayerName(payer: Payer) {
  <Colored payer={payer}><span class="payer"><i></i>{payer.label()}</span></Colored>
}

// How much a bill has gone up or down. It draws nothing for one that's the same.
pub view Change(amount: Reais) {
  if amount != 0 {
    <span class="change" class.up={amount > 0} class.down={amount < 0}>
      {figures.signed(amount)}
    </span>
  }
}

// The width of a bar, as a percentage of the longest one.
pub fn bar_width(amount: Reais, longest: Reais) -> F64 {
  if longest == 0 { 0.0 } else { F64(amount) * 100.0 / F64(longest) }
}
