// The toolbar, and the keys that do the same things.
import icons { Icon }
import widgets/shortcuts { Command }
import ./cursor
import ./session
import ./tool { Tool }

pub type Action = use(Tool) | pause | hurry | delays | cursor | close

pub const commands: List<Command<Action>> = Tool.all.map(tool => Command {
  id: Action.use(tool),
  label: tool.label,
  keys: key_of(tool),
})
  + [
    Command { id: Action.pause, label: "Pause", keys: "p" },
    Command { id: Action.hurry, label: "Fast forward", keys: "f" },
    Command { id: Action.delays, label: "Delays", keys: "d" },
    Command { id: Action.cursor, label: "Show or hide the cursor", keys: "c" },
    Command { id: Action.cursor, label: "Show or hide the cursor", keys: "shift+c" },
    Command { id: Action.close, label: "Close the card", keys: "escape" },
  ]

fn key_of(tool: Tool) -> Text { "{Int(tool) + 1}" }

pub fn run(action: Action) {
  match action {
    :use(tool) => session.pick_up(tool)
    :pause => session.toggle_pause()
    :hurry => session.toggle_speed()
    :delays => session.toggle_delays()
    :cursor => cursor.toggle()
    :close => session.close_card()
  }
}

pub view Toolbar() {
  <div class="toolbar panel">
    <div class="tools" role="group" aria-label="Tools">
      for tool in Tool.all {
        <button
          class="plain"
          aria-pressed={session.tool == tool}
          data-tip={tool.label}
          data-tip-keys={key_of(tool)}
          on.click={run(:use(tool))}
        >
          <ToolIcon tool={tool}/>
          {tool.label}
        </button>
      }
    </div>
    <p class="hint">{session.tool.hint}</p>
    <p class="hint">
      "Tap a flight, an airport or a sector to look into it, or a volcano to wake it."
    </p>
    <p class="hint keys">
      <kbd>"C"</kbd>" cursor, "<kbd>"arrows"</kbd>" move, "<kbd>"Shift"</kbd>" drags, "
      <kbd>"Enter"</kbd>" taps, "<kbd>"Tab"</kbd>" to card."
    </p>
  </div>
}

view ToolIcon(tool: Tool) {
  match tool {
    :smear => <Icon name={icons.cloudy}/>
    :wipe => <Icon name={icons.eraser}/>
    :border => <Icon name={icons.pen_tool}/>
    :move => <Icon name={icons.hand}/>
  }
}

pub view Playback() {
  <button
    class="ghost icon small"
    aria-label="Pause"
    aria-pressed={session.is_paused}
    data-tip="Pause"
    data-tip-keys="P"
    on.click={run(:pause)}
  >
    <Icon name={icons.pause}/>
  </button>
  <button
    class="ghost icon small"
    aria-label="Fast forward"
    aria-pressed={session.is_fast}
    data-tip="Fast forward"
    data-tip-keys="F"
    on.click={run(:hurry)}
  >
    <Icon name={icons.fast_forward}/>
  </button>
}

pub view DelaysButton() {
  <button
    class="ghost icon small"
    aria-label="Delays"
    aria-pressed={session.card is some(:delays(_))}
    data-tip="Delays"
    data-tip-keys="D"
    on.click={run(:delays)}
  >
    <Icon name={icons.hourglass}/>
  </button>
}
