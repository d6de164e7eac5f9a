// A drag across the map aims an order, and letting go sends it.
import extra/gestures
import ../desert { Direction }
import ../game

// A drag of fewer pixels than this means nothing, so an order is called off by dragging back.
const least_drag = 28.0

fn direction_of(dx: F64, dy: F64) -> Direction? {
  if max(dx.abs(), dy.abs()) < least_drag { return none }
  if dx.abs() > dy.abs() {
    return if dx > 0.0 { :east } else { :west }
  }

  if dy > 0.0 { :south } else { :north }
}

// Each map that's drawn has its own, since one that's taken away never hears its fingers lift.
pub helper drags() {
  var pointers = gestures.Pointers.new()

  // How far the drag has gone. It's none if there's no drag, or if it has been called off.
  var dragged: (F64, F64)? = none

  // Escape, or anything else that takes the aim from a drag, calls that drag off for good.
  fn end_if_called_off() {
    (dx, dy) = @dragged else return
    if game.aim != direction_of(dx, dy) { @dragged = none }
  }

  pub fn press(event: PointerEvent) {
    @pointers.press(event)
    @dragged = if @pointers.count() == 1 and event.button == 0 { (0.0, 0.0) } else { none }
    game.take_aim(none)
  }

  pub fn move(event: PointerEvent) {
    motion = @pointers.move(event) else return
    end_if_called_off()
    (dx, dy) = @dragged else return
    @dragged = (dx + motion.dx, dy + motion.dy)
    game.take_aim(direction_of(dx + motion.dx, dy + motion.dy))
  }

  pub fn lift(event: PointerEvent) {
    @pointers.lift(event)
    end_if_called_off()
    (dx, dy) = @dragged.take() else return
    if direction_of(dx, dy) is some(way) { game.send(way) }
  }

  pub fn cancel(event: PointerEvent) {
    @pointers.cancel(event)
    @dragged = none
    game.take_aim(none)
  }
}
