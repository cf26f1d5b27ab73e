// What the player is holding down.
import ./rules/plover { Wish }
import ./rules/point { Point }

type Control = left | right | up | down | drag_wing | fly

// Keys go by their place on the keyboard, so that WASD works in any layout. Z is there because many
// keyboards can't report Space together with two arrows.
table control_of(code: Str) -> Control? {
  "ArrowLeft" or "KeyA"  => :left
  "ArrowRight" or "KeyD" => :right
  "ArrowUp" or "KeyW"    => :up
  "ArrowDown" or "KeyS"  => :down
  "Space" or "KeyZ"      => :drag_wing
  "KeyF" or "KeyX"       => :fly
  else                   => none
}

var held_keys = Set<Text>()
var wants_to_fly = false

pub fn press(event: KeyEvent) {
  control = control_of(event.code) else return
  if event.ctrl or event.meta or event.alt { return }
  event.prevent_default()
  @held_keys.add(event.code)
  if control == :fly and not event.repeat { fly() }
}

pub fn release(event: KeyEvent) {
  // Letting go of Space would otherwise press whichever button has the focus.
  if @held_keys.has(event.code) { event.prevent_default() }
  @held_keys.swap_remove(event.code)
}

pub fn fly() { @wants_to_fly = true }

pub fn release_all() {
  @held_keys = Set<Text>()
  @wants_to_fly = false
}

// One press asks for one flight, so this uses it up.
pub fn take_wish() -> Wish {
  heading = Point(axis(:left, :right), axis(:up, :down))
  wish = Wish { heading, drags_wing: is_held(:drag_wing), flies: @wants_to_fly }
  @wants_to_fly = false
  wish
}

fn is_held(control: Control) -> Bool { @held_keys.any(code => control_of(code) == control) }

fn axis(back: Control, forward: Control) -> F64 {
  (if is_held(forward) { 1.0 } else { 0.0 }) - (if is_held(back) { 1.0 } else { 0.0 })
}
