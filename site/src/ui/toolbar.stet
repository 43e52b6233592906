import icons { Icon }
import ../editing/gesture { Tool }
import ./editor

pub table ToolButton | tool: Tool        | label: Str | keys: Str | hint: Str {
  select             | :select           | "Move"     | "m"       | "Drag anything: a vent, an edge, a corner, or a panel to pin it there."
  vent               | :paint(:vent)     | "Vent"     | "v"       | "Click to add a vent, or drag to draw its size."
  chimney            | :paint(:chimney)  | "Chimney"  | "c"       | "Click to add a chimney, or drag to draw its size."
  skylight           | :paint(:skylight) | "Skylight" | "k"       | "Click to add a skylight, or drag to draw its size."
  shade              | :paint(:shade)    | "Shade"    | "s"       | "Brush over the roof that's too shady for panels."
  walkway            | :paint(:walkway)  | "Walkway"  | "w"       | "Click to keep a strip free for walking, or drag one out."
  pin                | :pin              | "Pin"      | "p"       | "Click a panel to pin or unpin it, or a spare place or bare roof to add one."
  erase              | :erase            | "Erase"    | "e"       | "Rub out shade, or anything else that you've painted."
}

pub view Toolbar() {
  <div class="tools" role="group" aria-label="Tools">
    for button in ToolButton.all {
      <button
        class="plain tool-{button.name}"
        aria-pressed={editor.tool == button.tool}
        data-tip={button.hint}
        data-tip-keys={button.keys.upper_ascii()}
        on.click={editor.take_tool(button.tool)}
      >
        <ToolIcon button={button}/>{button.label}
      </button>
    }
  </div>
  for button in ToolButton.all if button.tool == editor.tool {
    <p class="hint muted">{button.hint}</p>
  }
}

view ToolIcon(button: ToolButton) {
  <Icon
    name={match button {
      :select => icons.mouse_pointer_2
      :vent => icons.circle_dot
      :chimney => icons.brick_wall
      :skylight => icons.grid_2x2
      :shade => icons.tree_deciduous
      :walkway => icons.footprints
      :pin => icons.pin
      :erase => icons.eraser
    }}
  />
}
