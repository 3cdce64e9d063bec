// Shows the lens: its ring on the table, and a panel of what it sees there.
import browser
import icons { Icon }
import page { Rect }
import ./berths { Layout }
import ./charts { Chart }
import ./lens { Lens }
import ./meters { GaugeRows, PressureRow }
import ./spots { Spot }
import ./world { World }

data Reading {
  spot: Spot,
  is_on_scratch: Bool,
  rate: F64?,
  can_follow: Bool,
  is_following: Bool,
  chart: Chart?,
}

pub var screen: HTMLCanvasElement? = none
var reading: Reading? = none
var ring: Rect? = none

// The panel has to be measured before it has a berth, so it isn't shown in its first frame.
var berth: Rect? = none

pub fn read(open: Lens?, world: World) {
  if open is none { @screen = none }
  @reading = open.map(it => Reading {
    spot: Spot.of(world, it.cell()),
    is_on_scratch: it.scratch(world) is not none,
    rate: it.rate(world),
    can_follow: it.can_follow(world),
    is_following: it.is_following(),
    chart: it.trail.map(Chart.of),
  })
}

// Puts the ring in a box of the window's pixels, and the panel out of its way.
pub fn place(box: Rect?) {
  @ring = box
  @berth = if box is some(circle) { find_berth(circle) } else { none }
}

fn find_berth(circle: Rect) -> Rect? {
  layout = Layout {
    masthead: try page.rect(".masthead"),
    settings: try page.rect(".settings"),
    tools: try page.rect(".tools"),
  }

  layout.berth_for(try page.rect(".lens"), circle)
}

pub view Eyepiece(on.follow, on.close) {
  if @ring is some(box) {
    <div
      class="ring"
      style.left="{box.x}px"
      style.top="{box.y}px"
      style.width="{box.width}px"
    ></div>
  }

  if @reading is some(seen) {
    <section
      class="lens meter panel"
      aria-label="The lens"
      class.unplaced={@berth is none}
      style.left="{@berth?.x else 0.0}px"
      style.top="{@berth?.y else 0.0}px"
    >
      <div class="lens-buttons">
        <button
          class="small"
          disabled={not seen.can_follow}
          aria-pressed={seen.is_following}
          on.click={on.follow()}
        >
          "Follow"
        </button>
        <button class="ghost small" aria-label="Close the lens" on.click={on.close()}>
          <Icon name={icons.x}/>"Close"
        </button>
      </div>
      <canvas
        role="img"
        aria-label="A close-up of what's in the ring. Darker water holds less gas, and arrows show where gas is going."
        on.mount={@screen = element}
      ></canvas>
      <Figures seen={seen}/>
      <p class="verdict">{seen.spot.sentence()}</p>
      if seen.chart is some(chart) { <GasChart chart={chart}/> }
      <p class="story" role="status">
        {
          seen.chart?.story
            else (if seen.is_following { "Waiting for the next bubble." } else { "" })
        }
      </p>
    </section>
  }
}

view Figures(seen: Reading) {
  <dl class="figures">
    match seen.spot {
      :water(gauge, _) => {
        <GaugeRows gauge={gauge}/>
        if seen.is_on_scratch {
          <div>
            <dt><span class="dot gas-bubbles"></span>"Bubbles"</dt>
            <dd>
              if seen.rate is some(rate) {
                "{rate.to_fixed(1)} a second"
              } else {
                "not yet counted"
              }
            </dd>
          </div>
        }
      }
      :open_air(bars) | :trapped_gas(bars) => <PressureRow bars={bars}/>
      :glass | :cap | :tabletop | :unsettled => {}
    }
  </dl>
}

// Bubbles are white on the meter, and so is the line. The ring's color marks where it broke free.
view GasChart(chart: Chart) {
  <figure class="chart">
    <figcaption><span>"This bubble"</span><b>{chart.gas}</b></figcaption>
    <svg
      viewBox="0 0 1 1"
      preserveAspectRatio="none"
      role="img"
      aria-label="Its gas over {chart.seconds.to_fixed(1)} seconds, up to {chart.peak}"
    >
      if chart.freed is some(at) { <line class="freed" x1={at.x} x2={at.x} y1="0" y2="1"/> }
      <polyline
        points={chart.points.map(at => "{at.x.to_fixed(4)},{(1.0 - at.y).to_fixed(4)}").join(" ")}
      />
    </svg>
    <small>
      <span>"0 to {chart.peak}"</span>
      if chart.freed is not none { <span class="freed">"broke free"</span> }
      <span>"{chart.seconds.to_fixed(1)} s"</span>
    </small>
  </figure>
}
