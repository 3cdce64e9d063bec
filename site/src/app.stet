// The page: the world fills the window, and the controls float over it.
import widgets/tooltips { Tooltips }
import ./controls { Toolbar }
import ./stage { Stage }

view Page() {
  <main class="dark" on.keydown={controls.press_key(event)}>
    <Stage/>
    <header class="masthead">
      <h1>"Fizz Under Pressure"</h1>
    </header>
    <Toolbar/>
    <Tooltips/>
  </main>
}
