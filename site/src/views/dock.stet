// The controls that lie on the rock, under the fern.
import icons { Icon }
import ../breath { Hold }
import ../hand
import ../rules/play { Tool }
import ../world

pub view Dock() {
  <div class="dock">
    <BlowButton/>
    <button
      disabled={not breath.is_allowed}
      aria-pressed={breath.is_latched}
      on.click={breath.toggle_latch()}
    >
      <Icon name={icons.infinity}/>"Keep blowing"
    </button>
    <div class="tools" role="group" aria-label="Tool">
      <ToolButton tool={:peg} label="Peg"><Icon name={icons.paperclip}/></ToolButton>
      <ToolButton tool={:pin} label="Pin"><Icon name={icons.pin}/></ToolButton>
    </div>
  </div>
}

view ToolButton(tool: Tool, label: Str, children: view()) {
  spare = world.current.spare(tool)

  <button
    aria-label="{label}, {spare} left"
    aria-pressed={hand.held == :tool(tool)}
    on.click={hand.pick_up(:tool(tool))}
  >
    children()
    <span>"{label} " <span class="spare">"{spare}"</span></span>
  </button>
}

fn hold_of(event: PointerEvent) -> Hold {
  if event.touch { :finger(event.id) } else { :pointer(event.id) }
}

// Having on.pointermove makes the button follow a pointer that slides off it, until it's lifted.
view BlowButton() {
  <button
    class="blow"
    disabled={not breath.is_allowed}
    class.held={breath.is_blowing}
    aria-label="Hold to blow"
    aria-keyshortcuts="Space"
    on.pointerdown={if event.button == 0 { breath.hold(hold_of(event)) }}
    on.pointermove={}
    on.pointerup={breath.let_go(hold_of(event))}
    on.pointercancel={breath.let_go(hold_of(event))}
    on.contextmenu.prevent={}
    on.keydown.enter={breath.hold(:key(event.key))}
  >
    <Icon name={icons.wind}/>"Hold to blow" <kbd>"Space"</kbd>
  </button>
}
