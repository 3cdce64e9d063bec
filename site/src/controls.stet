// What the viewer has chosen, and the buttons that choose it.
import icons { Drawing, Icon }
import widgets/shortcuts { Command, Listener }
import ./glass { Tightness, tight }
import ./laws { Celsius }
import ./player { Pace }
import ./scenes { Scene }
import ./tools { Tool }

pub var scene = Scene.still_life

// Choosing the same scene again lays it afresh, so the choices are counted.
pub var scenes_chosen = 0

pub var tool = Scene.still_life.tool
pub var pace = Pace.full
pub var tightness: Tightness = 0
pub var celsius: Celsius = laws.room_temperature
var listener = Listener()

table icon_of(choice: Tool) -> Drawing {
  :scratch => icons.sparkles
  :pour    => icons.droplets
  :raisin  => icons.grape
  :mint    => icons.candy
  :stir    => icons.tornado
  :draw    => icons.pencil
  :mirror  => icons.bottle_wine
  :cap     => icons.gauge
  :erase   => icons.eraser
  :lens    => icons.search
}

fn key_of(choice: Tool) -> Text { "{(Int(choice) + 1) % 10}" }

type Shortcut = choose(Tool) | undo

pub fn press_key(event: KeyEvent, undo: fn()) {
  var commands: List<Command<Shortcut>> = [Command { id: :undo, label: "Undo", keys: "mod+z" }]
  for choice in Tool.all {
    commands.push(Command { id: :choose(choice), label: choice.label, keys: key_of(choice) })
  }

  shortcut = @listener.press(event, commands) else return
  match shortcut {
    :choose(choice) => @tool = choice

    // There's no redo, so keys that are held a moment too long mustn't take back more.
    :undo => if not event.repeat { undo() }
  }
}

pub view Toolbar(can_undo: Bool, on.undo) {
  <footer class="toolbar">
    <p class="hint panel">{@tool.hint}</p>
    <div class="tools panel" role="group" aria-label="Tools">
      for choice in Tool.all {
        <button
          class="ghost"
          aria-pressed={choice == @tool}
          data-tip={choice.label}
          data-tip-keys={key_of(choice)}
          on.click={@tool = choice}
        >
          <Icon name={icon_of(choice)}/>
          {choice.label}
        </button>
      }

      // Unlike `disabled`, this lets it keep the focus when the last action has been taken back.
      <button
        class="ghost undo"
        aria-disabled={not can_undo}
        data-tip="Undo"
        data-tip-keys="Ctrl+Z or ⌘Z"
        on.click={if can_undo { on.undo() }}
      >
        <Icon name={icons.undo_2}/>
        "Undo"
      </button>
    </div>
  </footer>
}

// Moves the slider when the caps have been turned some other way.
pub fn show_tightness(actual: Tightness) { @tightness = actual }

table describe_cap(turn: Tightness) -> Str {
  0       => "off"
  1..=59  => "loose"
  60..=99 => "nearly tight"
  else    => "tight"
}

pub view Sliders(has_caps: Bool) {
  <section class="sliders panel" aria-label="Conditions">
    <label>
      <span>
        "Cap"
        <output>
          {if has_caps { describe_cap(@tightness) } else { "none fitted" }}
        </output>
      </span>
      <input
        type="range"
        aria-label="Tightness"
        disabled={not has_caps}
        min="0"
        max={tight}
        step="5"
        value={edit @tightness}
      />
    </label>
    <label>
      <span>"Temperature" <output>"{@celsius} °C"</output></span>
      <input type="range" aria-label="Temperature" min="0" max="40" value={edit @celsius}/>
    </label>
  </section>
}

pub view PacePicker(on.step) {
  <section class="paces panel" aria-label="Time">
    for choice in Pace.all {
      <button class="ghost small" aria-pressed={choice == @pace} on.click={@pace = choice}>
        {choice.label}
      </button>
    }
    <button class="ghost small" disabled={@pace != :paused} on.click={on.step()}>"Step"</button>
  </section>
}

fn choose(choice: Scene) {
  (@scene, @tool, @celsius, @pace) = (choice, choice.tool, laws.room_temperature, :full)
  @scenes_chosen += 1
}

pub view ScenePicker() {
  <section class="scenes panel" aria-label="Scenes">
    <h2>"Start afresh"</h2>
    for choice in Scene.all {
      <button class="ghost small" aria-pressed={choice == @scene} on.click={choose(choice)}>
        {choice.label}
      </button>
    }
    <p class="verdict">{scenes.caption_of(@scene)}</p>
  </section>
}
