// Shows the lens: its ring on the table, and a panel of what it sees there.
import browser
import icons { Icon }
import page { Rect }
import ./lens { Lens }
import ./meters { GaugeRows, PressureRow }
import ./spots { Spot }
import ./world { World }

data Reading { spot: Spot, is_on_scratch: Bool, rate: F64? }

pub var screen: HTMLCanvasElement? = none
var reading: Reading? = none
var ring: Rect? = none

pub fn read(open: Lens?, world: World) {
  if open is none { @screen = none }
  @reading = open.map(it => Reading {
    spot: Spot.of(world, it.cell()),
    is_on_scratch: it.scratch(world) is not none,
    rate: it.rate(world),
  })
}

// The ring is in the window's pixels.
pub fn place(box: Rect?) { @ring = box }

pub view Eyepiece(on.close) {
  if @ring is some(box) {
    <div
      class="ring"
      style.left="{box.x}px"
      style.top="{box.y}px"
      style.width="{box.width}px"
    ></div>
  }

  if @reading is some(seen) {
    <section class="lens meter panel" aria-label="The lens">
      <div class="lens-buttons">
        <button class="ghost small" aria-label="Close the lens" on.click={on.close()}>
          <Icon name={icons.x}/>"Close"
        </button>
      </div>
      <canvas
        role="img"
        aria-label="A close-up of what's in the ring. Darker water holds less gas, and arrows show where gas is going."
        on.mount={@screen = element}
      ></canvas>
      <Figures seen={seen}/>
      <p class="verdict">{seen.spot.sentence()}</p>
    </section>
  }
}

view Figures(seen: Reading) {
  <dl class="figures">
    match seen.spot {
      :water(gauge, _) => {
        <GaugeRows gauge={gauge}/>
        if seen.is_on_scratch {
          <div>
            <dt><span class="dot gas-bubbles"></span>"Bubbles"</dt>
            <dd>
              if seen.rate is some(rate) {
                "{rate.to_fixed(1)} a second"
              } else {
                "not yet counted"
              }
            </dd>
          </div>
        }
      }
      :open_air(bars) | :trapped_gas(bars) => <PressureRow bars={bars}/>
      :glass | :cap | :tabletop | :unsettled => {}
    }
  </dl>
}
