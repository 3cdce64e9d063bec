// What the viewer has chosen, and the buttons that choose it.
import icons { Drawing, Icon }
import widgets/shortcuts { Command, Listener }
import ./tools { Tool }

pub var tool = Tool.scratch
var listener = Listener()

table icon_of(choice: Tool) -> Drawing {
  :scratch => icons.sparkles
  :pour    => icons.droplets
  :stir    => icons.tornado
  :draw    => icons.pencil
  :mirror  => icons.bottle_wine
  :erase   => icons.eraser
}

fn key_of(choice: Tool) -> Text { "{Int(choice) + 1}" }

pub fn press_key(event: KeyEvent) {
  commands = Tool.all.map(id => Command { id, label: id.label, keys: key_of(id) })
  if @listener.press(event, commands) is some(choice) { @tool = choice }
}

pub view Toolbar() {
  <footer class="toolbar">
    <p class="hint">{@tool.hint}</p>
    <div class="tools panel" role="group" aria-label="Tools">
      for choice in Tool.all {
        <button
          class="ghost"
          aria-pressed={choice == @tool}
          data-tip={choice.label}
          data-tip-keys={key_of(choice)}
          on.click={@tool = choice}
        >
          <Icon name={icon_of(choice)}/>
          {choice.label}
        </button>
      }
    </div>
  </footer>
}
