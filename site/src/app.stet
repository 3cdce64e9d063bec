// The page: it steps the world 60 times a second, and draws it on each frame.
import browser
import gpu
import graphics
import ./draw/painter { Painter }
import ./grid { tick }
import ./scenes

var screen: HTMLCanvasElement? = none
var has_gpu: Bool? = none

// A browser may take its GPU away, as after a long sleep, and then have none for a while.
task find_gpu {
  loop {
    @has_gpu = await gpu.start()
    if @has_gpu == true {
      await gpu.lost()
      @has_gpu = none
    }

    await sleep(2s)
  }
}

task play {
  run while @has_gpu == true and @screen is some(canvas)

  var world = scenes.still_life(), painter = Painter(world)
  var last_frame = await Window.next_frame(), unspent = tick / 4.0
  loop {
    now = await Window.next_frame()

    // Steps are all the same length. A hidden tab gets no frames, so the gap is limited.
    unspent = min(unspent + (now - last_frame) / 1000.0, 3.25 * tick)
    last_frame = now
    while unspent >= tick {
      //X
      world.step()
      unspent -= tick
    }

    graphics.resize_to_display(canvas)
    painter.draw(world, canvas)
  }
}

view Page() {
  <main>
    <canvas role="img" aria-label="Glasses on a table." on.mount={@screen = element}></canvas>
    if @has_gpu == false { <p>"This page needs WebGPU."</p> }
  </main>
}
