// Where the lens's panel goes, so that it hides neither its own ring nor a control. It's all in the
// window's pixels.
import page { Rect }

const margin = 5.0

// A better berth is only gone back to once the ring is this much farther off, or the panel would
// jump to and fro as a bubble wobbles.
const leeway = 12.0

// The boxes of the page's other panels.
pub data Layout { masthead: Rect, settings: Rect, tools: Rect }

// The best come first, and those leave the meters in view.
fn Layout.berths(self, panel: Rect) -> List<Rect> {
  under_meters = @masthead.y + @masthead.height + margin
  corners: List<(F64, F64)> = if @settings.x < @masthead.x + @masthead.width {
    // The window is tall, so the panels are above and below the table.
    [under_meters, margin, @settings.y - margin - panel.height].map(y => (@settings.x, y))
  } else {
    (left, right) = (@masthead.x + @masthead.width + margin, @settings.x - margin - panel.width)
    (top, bottom) = (@settings.y, @tools.y - margin - panel.height)
    [(right, top), (left, top), (right, bottom), (margin, top), (margin, bottom)]
  }

  corners.map(((x, y)) => Rect { ..panel, x, y }).filter(berth => berth.x >= 0.0 and berth.y >= 0.0)
}

// The first berth that's clear, for a panel that's at `panel` now. A tiny window may have none, and
// then it stays put.
pub fn Layout.berth_for(self, panel: Rect, ring: Rect) -> Rect {
  clear = @berths(panel)
    .filter(berth => [widened(ring, 2.0), @settings, @tools].all(box => not berth.overlaps(box)))
  if not clear.any(berth => is_at(panel, berth)) { return clear.first() else panel }
  clear.first_where(berth => is_at(panel, berth) or not berth.overlaps(widened(ring, leeway)))
    else panel
}

fn is_at(a: Rect, b: Rect) -> Bool { a.x.is_near(b.x, 1.0) and a.y.is_near(b.y, 1.0) }

fn widened(box: Rect, by: F64) -> Rect {
  Rect { x: box.x - by, y: box.y - by, width: box.width + 2.0 * by, height: box.height + 2.0 * by }
}

test "it opens in the best berth that's clear, and a wobbling ring doesn't bring it back" {
  layout = Layout {
    masthead: Rect { x: 15.0, y: 15.0, width: 165.0, height: 320.0 },
    settings: Rect { x: 635.0, y: 15.0, width: 150.0, height: 320.0 },
    tools: Rect { x: 175.0, y: 445.0, width: 450.0, height: 45.0 },
  }

  var panel = Rect { x: 0.0, y: 0.0, width: 180.0, height: 300.0 }
  for (ring_x, panel_x) in [(405.0, 450.0), (409.0, 185.0), (405.0, 185.0), (395.0, 450.0)] {
    panel = layout.berth_for(panel, Rect { x: ring_x, y: 200.0, width: 40.0, height: 40.0 })
    expect panel.x == panel_x
  }
}
