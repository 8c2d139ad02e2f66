// The tools, and the buttons that change everything at once.
import icons { Icon }
import ../tools { Tool }
import ../works { Works }
import ../workshop

table icon_of(tool: Tool) -> icons.Drawing {
  :weir    => icons.brick_wall
  :notch   => icons.pickaxe
  :boulder => icons.mountain
  :remove  => icons.eraser
}

pub view Tools() {
  <div class="panel bar tools" role="group" aria-label="Tools">
    for tool in Tool.all {
      <button
        class="ghost"
        aria-pressed={workshop.tool == tool}
        data-tip={tool.help}
        data-tip-keys={tool.shortcut}
        on.click={workshop.choose(tool)}
      >
        <Icon name={icon_of(tool)}/>
        {tool.title}
      </button>
    }
  </div>
}

pub view WeirHeight() {
  <label class="panel bar height" data-tip="The height of the next weir">
    <input
      type="range"
      aria-label="Weir height"
      min="50"
      max="150"
      step="10"
      value={workshop.weir_centimeters}
      on.input={workshop.set_weir_height(value)}
    />
    <span>"{workshop.weir_centimeters} cm"</span>
  </label>
}

pub view Edits() {
  <div class="panel bar" role="group" aria-label="Changes">
    <button
      class="ghost icon"
      aria-label="Undo"
      data-tip="Undo"
      disabled={not workshop.can_undo}
      on.click={workshop.undo_last()}
    >
      <Icon name={icons.undo_2}/>
    </button>
    <button
      class="ghost icon"
      aria-label="Redo"
      data-tip="Redo"
      disabled={not workshop.can_redo}
      on.click={workshop.redo_last()}
    >
      <Icon name={icons.redo_2}/>
    </button>
    <button
      class="ghost icon"
      aria-label="Start over"
      data-tip="Put the reach back as it was found"
      on.click={workshop.replace_all(workshop.reach.as_found())}
    >
      <Icon name={icons.rotate_ccw}/>
    </button>
    <button
      class="ghost icon"
      aria-label="Clear"
      data-tip="Clear the whole channel"
      on.click={workshop.replace_all(Works {})}
    >
      <Icon name={icons.trash_2}/>
    </button>
    <button
      class="ghost icon"
      aria-label="Show me"
      data-tip="Show me a staircase that works"
      on.click={workshop.replace_all(workshop.reach.example())}
    >
      <Icon name={icons.lightbulb}/>
    </button>
  </div>
}
