// What the player is holding down.
import ./rules/plover { Wish }
import ./rules/point { Point }

type Control = left | right | up | down | drag_wing | fly

// Keys go by their place on the keyboard, so that WASD works in any layout. Z is there because many
// keyboards can't report Space together with two arrows.
table control_of(code: Str) -> Control? {
  "ArrowLeft" or "KeyA"  => :left
  "ArrowRight" or "KeyD" => :right
  "ArrowUp" or "KeyW"    => :up
  "ArrowDown" or "KeyS"  => :down
  "Space" or "KeyZ"      => :drag_wing
  "KeyF" or "KeyX"       => :fly
  else                   => none
}

// `push` is how far the finger is from the stick's center, in pixels.
pub data Stick { center: Point, push: Point = Point {} }

const stick_travel = 44.0

var sticks = Map<Int, Stick>()
var fingers_on_wing = Set<Int>()
var held_keys = Set<Text>()
var wants_to_fly = false

// Each finger has a stick, and the one that's pushed furthest steers, so a stray touch does
// nothing.
pub live stick: Stick? = @sticks.values().max_by(held => held.push.length().round())
pub live is_wing_button_down = @fingers_on_wing.size > 0

pub fn press(event: KeyEvent) {
  control = control_of(event.code) else return
  if event.ctrl or event.meta or event.alt { return }
  event.prevent_default()
  @held_keys.add(event.code)
  if control == :fly and not event.repeat { fly() }
}

pub fn release(event: KeyEvent) {
  // Letting go of Space would otherwise press whichever button has the focus.
  if @held_keys.has(event.code) { event.prevent_default() }
  @held_keys.swap_remove(event.code)
}

pub fn grab_stick(event: PointerEvent) {
  if event.button == 0 {
    @sticks[event.id] = Stick { center: Point(event.x, event.y) }
  }
}

// The center trails after a finger that goes too far, so that turning back takes only a short move.
pub fn move_stick(event: PointerEvent) {
  held = @sticks.get(event.id) else return
  tip = Point(event.x, event.y)
  push = (tip - held.center).limited_to(stick_travel)
  @sticks[event.id] = Stick { center: tip - push, push }
}

pub fn drop_stick(event: PointerEvent) { _ = @sticks.swap_remove(event.id) }

pub fn press_wing(event: PointerEvent) { @fingers_on_wing.add(event.id) }
pub fn release_wing(event: PointerEvent) { @fingers_on_wing.swap_remove(event.id) }

pub fn fly() { @wants_to_fly = true }

pub fn release_all() {
  @held_keys = Set<Text>()
  @sticks = Map<Int, Stick>()
  @fingers_on_wing = Set<Int>()
  @wants_to_fly = false
}

// One press asks for one flight, so this uses it up.
pub fn take_wish() -> Wish {
  heading =
    Point(axis(:left, :right), axis(:up, :down)) + (@stick?.push else Point {}) / stick_travel
  drags_wing = is_held(:drag_wing) or @is_wing_button_down
  wish = Wish { heading, drags_wing, flies: @wants_to_fly }
  @wants_to_fly = false
  wish
}

fn is_held(control: Control) -> Bool { @held_keys.any(code => control_of(code) == control) }

fn axis(back: Control, forward: Control) -> F64 {
  (if is_held(forward) { 1.0 } else { 0.0 }) - (if is_held(back) { 1.0 } else { 0.0 })
}
