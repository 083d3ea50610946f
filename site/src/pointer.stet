// Turns the canvas's events, from a mouse or a touch screen, into a hand's moves or a zoom.
import browser
import extra/gestures
import ./framing { Framing }
import ./hand { Hand }
import ./targets { Target }
import ./world { World }

// `touches` has all that are down, and a mouse's button is one. The first of them works the hand,
// and any other only helps to zoom.
//
// `aimed_at` is its point of the canvas, while it's in use. It's none once the pointer has left or
// been canceled, and also once it has given way to the crosshair, until it next moves or presses.
pub type Pointer {
  pub readonly hand: Hand = Hand(),
  touches: gestures.Pointers = gestures.Pointers(),
  first_touch: Int = 0,
  aimed_at: (F64, F64)? = none,
}

pub fn Pointer.new() -> Pointer { Pointer {} }

pub fn Pointer.is_in_use(self) -> Bool { @aimed_at is not none }

pub fn Pointer.give_way(edit self) { @aimed_at = none }

pub fn Pointer.over(self, world: World, framing: Framing) -> Target {
  (x, y) = @aimed_at else return :nothing
  @hand.over(world, framing, framing.place_at(x, y))
}

pub fn Pointer.press(edit self, edit world: World, framing: Framing, event: PointerEvent) {
  if event.button != 0 { return }
  @touches.press(event)
  if @touches.count() > 1 { return }
  @first_touch = event.id
  @aimed_at = (event.x, event.y)
  @hand.press(edit world, framing, framing.place_at(event.x, event.y))
}

// A drag that has hold of nothing moves or zooms the picture.
pub fn Pointer.move(edit self, edit world: World, edit framing: Framing, event: PointerEvent) {
  if @touches.move(event) is some(motion) {
    @hand.start_drag(touches: motion.pointer_count)
    if not @hand.is_gripping() { framing.follow(motion) }
  }

  if @works_hand(event) {
    @aimed_at = (event.x, event.y)
    @hand.move(edit world, framing.place_at(event.x, event.y))
  }
}

pub fn Pointer.lift(edit self, edit world: World, event: PointerEvent) {
  is_tap = @touches.lift(event)
  if @works_hand(event) { @hand.let_go(edit world, is_tap) }
}

pub fn Pointer.cancel(edit self, edit world: World, event: PointerEvent) {
  @touches.cancel(event)
  if @works_hand(event) {
    @hand.let_go(edit world)
    @aimed_at = none
  }
}

fn Pointer.works_hand(self, event: PointerEvent) -> Bool {
  @touches.count() == 0 or event.id == @first_touch
}
