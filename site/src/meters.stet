// Shows where the gas is, and why the drink is fizzing or still.
import ./readings { Gauge, Tally }

table Account | label: Str {
  dissolved   | "Dissolved"
  bubbles     | "In bubbles"
  trapped     | "Trapped"
  escaped     | "Escaped"
}

fn amount_in(tally: Tally, account: Account) -> Int {
  match account {
    :dissolved => tally.dissolved
    :bubbles => tally.bubbles
    :trapped => tally.trapped
    :escaped => tally.escaped
  }
}

pub view GasMeter(tally: Tally) {
  <section class="meter panel" aria-label="Where the gas is">
    <h2>"Where the gas is"</h2>
    <div class="bar" aria-hidden="true">
      for account in Account.all {
        <span class="gas-{account.name}" style.flex-grow="{amount_in(tally, account)}"></span>
      }
    </div>
    <dl class="tally">
      for account in Account.all {
        <div>
          <dt><span class="dot gas-{account.name}"></span>{account.label}</dt>
          <dd>"{amount_in(tally, account).with_commas()} mL"</dd>
        </div>
      }
      <div class="total"><dt>"Total gas"</dt><dd>"{tally.charge.with_commas()} mL"</dd></div>
    </dl>
  </section>
}

// The scale runs to this many volumes of gas.
const full_scale = 5.0

fn percent(volumes: F64) -> F64 { min(volumes / full_scale, 1.0) * 100.0 }

pub view DrinkMeter(gauge: Gauge, is_under_lens: Bool) {
  <section class="meter panel" aria-label="The drink">
    <h2>"The drink"</h2>
    if is_under_lens { <p class="whose">"Under the lens"</p> }
    <div class="bar" aria-hidden="true">
      <span class="gas-dissolved" style.width="{percent(gauge.holds)}%"></span>
      <span class="limit" style.left="{percent(gauge.can_keep)}%"></span>
    </div>
    <dl class="gauge"><GaugeRows gauge={gauge}/></dl>
    <p class="verdict">{gauge.verdict()}</p>
  </section>
}

pub view PressureRow(bars: F64) {
  <div><dt>"Pressure"</dt><dd>"{bars.to_fixed(1)} bar"</dd></div>
}

pub view GaugeRows(gauge: Gauge) {
  <PressureRow bars={gauge.bars}/>
  <div>
    <dt><span class="dot gas-dissolved"></span>"Holds"</dt>
    <dd>"{gauge.holds.to_fixed(1)} L per liter"</dd>
  </div>
  <div>
    <dt><span class="dot limit"></span>"Can keep"</dt>
    <dd>"{gauge.can_keep.to_fixed(1)} L per liter"</dd>
  </div>
}
