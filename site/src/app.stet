// The page: the world fills the window, and the controls float over it.
import widgets/tooltips { Tooltips }
import ./controls { ScenePicker, Sliders, Toolbar }
import ./meters { DrinkMeter, GasMeter }
import ./stage { Stage }

view Page() {
  <main class="dark" on.keydown={controls.press_key(event)}>
    <Stage/>
    <header class="masthead">
      <h1>"Fizz Under Pressure"</h1>
      <GasMeter tally={stage.tally}/>
      if stage.gauge is some(gauge) { <DrinkMeter gauge={gauge}/> }
    </header>
    <aside class="settings"><Sliders has_caps={stage.has_caps}/><ScenePicker/></aside>
    <Toolbar/>
    <Tooltips/>
  </main>
}
