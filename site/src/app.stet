// The page: the world fills the window, and the controls float over it.
import widgets/tooltips { Tooltips }
import ./air
import ./bubbles { Bubble }
import ./chambers { Chambers }
import ./controls { PacePicker, ScenePicker, Sliders, Toolbar }
import ./eyepiece { Eyepiece }
import ./inventories
import ./ledger { Ledger }
import ./meters { DrinkMeter, GasMeter }
import ./pressures
import ./regions { Regions }
import ./scenes { Scene }
import ./stage { Stage }
import ./touches
import ./world { World }

// The claims on these functions would be worth little if other code could go around them.
claim never uses Ledger.feed except [Bubble.trade]
claim never uses Ledger.set_pressure except [air.set_pressures]
claim never uses air.set_pressures except [World.find_pressures]
claim never uses Regions.set_pressure except [pressures.find]
claim never uses Regions.set_driving_pressure except [pressures.find]
claim never uses Chambers.set_inventory except [inventories.update]
claim never uses Ledger.pour except [World.pour, Scene.lay]

view Page() {
  <main class="dark" on.keydown={controls.press_key(event, stage.undo)}>
    <Stage/>
    <Eyepiece on.follow={touches.send(:follow)} on.close={touches.send(:close_lens)}/>
    <header class="masthead">
      <h1>"Fizz Under Pressure"</h1>
      <GasMeter tally={stage.tally}/>
      if stage.gauge is some(gauge) {
        <DrinkMeter gauge={gauge} is_under_lens={stage.is_lens_in_drink}/>
      }
    </header>
    <aside class="settings">
      <PacePicker on.step={touches.send(:step)}/>
      <Sliders has_caps={stage.has_caps}/>
      <ScenePicker/>
    </aside>
    <Toolbar can_undo={stage.can_undo} on.undo={stage.undo()}/>
    <Tooltips/>
  </main>
}
