// Controls for fingers: a stick that appears wherever one lands, and two buttons.
import ./controls

pub view TouchControls() {
  <div
    class="pad"
    on.pointerdown={controls.grab_stick(event)}
    on.pointermove={controls.move_stick(event)}
    on.pointerup={controls.drop_stick(event)}
    on.pointercancel={controls.drop_stick(event)}
  >
    if controls.stick is some(stick) {
      knob = stick.center + stick.push
      <div class="stick" style.left="{stick.center.x}px" style.top="{stick.center.y}px"></div>
      <div class="knob" style.left="{knob.x}px" style.top="{knob.y}px"></div>
    }
  </div>
  <div class="thumb-buttons" on.contextmenu.prevent={}>
    <button class="glass" on.pointerdown={controls.fly()}>"Fly"</button>
    // The empty handler keeps hold of a finger that slides off the button.
    <button
      class="glass wing"
      aria-pressed={controls.is_wing_button_down}
      on.pointerdown={controls.press_wing(event)}
      on.pointermove={}
      on.pointerup={controls.release_wing(event)}
      on.pointercancel={controls.release_wing(event)}
    >
      "Drag wing"
    </button>
  </div>
}
