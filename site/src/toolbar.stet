// The controls that float over the figure's corners.
import icons { Icon }
import ./hand { Tool }
import ./history
import ./session
import ./tint { Look }

table icon_of(tool: Tool) -> icons.Drawing {
  :seed  => icons.sprout
  :wall  => icons.brick_wall
  :erase => icons.eraser
}

pub view Toolbar() {
  <div class="toolbar">
    <div class="tools">
      <div class="segmented" role="group" aria-label="Tool">
        for tool in Tool.all {
          <button class="small" aria-pressed={hand.tool == tool} on.click={hand.pick(tool)}>
            <Icon name={icon_of(tool)}/>
            {tool.label}
          </button>
        }
      </div>
      <button
        class="icon ghost small"
        aria-label="Undo"
        data-tip="Undo"
        disabled={not history.can_undo}
        on.click={session.undo()}
      >
        <Icon name={icons.undo_2}/>
      </button>
      <button
        class="icon ghost small"
        aria-label="Show the whole figure"
        data-tip="Show the whole figure"
        disabled={session.world.camera.is_following}
        on.click={session.follow_figure()}
      >
        <Icon name={icons.scan}/>
      </button>
    </div>
    <p class="muted">{hand.tool.hint}</p>
  </div>
  <div class="looks segmented" role="group" aria-label="Colors">
    for look in Look.all {
      <button
        class="small"
        aria-pressed={session.look == look}
        data-tip={look.meaning}
        on.click={session.set_look(look)}
      >
        {look.label}
      </button>
    }
  </div>
}
