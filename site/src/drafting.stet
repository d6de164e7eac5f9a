// The workshop's one draft, which tabs share, and its history. It's saved apart from the scores.
import storage
import extra/undo
import ./desert { Square }
import ./draft { Draft, Tool, blank }

live slot = storage.slot("draft", blank.link(), on.outside_change: forget_history())
pub live current = Draft.read(@slot.value) else blank

pub var tool = Tool.ground(:ridge)

var history = undo.History<Draft>.new()

// A stroke or a spell of typing is saved as it goes, and becomes one step when it ends.
type Gesture = stroke | typing
data Unfinished { gesture: Gesture, before: Draft }

var unfinished: Unfinished? = none
live has_unfinished_step = @unfinished is some(begun) and begun.before != @current

pub live can_undo = @has_unfinished_step or @history.can_undo()
pub live can_redo = not @has_unfinished_step and @history.can_redo()

fn save(changed: Draft) {
  if changed != @current { @slot.set(changed.link()) }
}

// Once another tab has changed the draft, an undo here would erase that work.
fn forget_history() {
  @unfinished = none
  @history.clear()
}

// Every change starts with this. A tab that was frozen may have missed another's saves.
fn settle() {
  if @unfinished.take() is some(begun) and begun.before != @current {
    @history.record(begun.before)
  }

  @slot.read_again()
}

fn begin(gesture: Gesture) {
  settle()
  @unfinished = Unfinished { gesture, before: @current }
}

fn step(change: fn(Draft) -> Draft) {
  settle()
  changed = change(@current)
  if changed != @current { @history.record(@current) }
  save(changed)
}

pub fn replace_with(other: Draft) { step(_ => other) }

pub fn set_width(width: Int) { step(it => it.resized(width, it.plan.land.height())) }

pub fn set_height(height: Int) { step(it => it.resized(it.plan.land.width(), height)) }

pub fn set_fuel(truck: Int, cans: Int) { step(it => it.fueled(truck, cans)) }

pub fn pick_up(chosen: Tool) { @tool = chosen }

pub fn use_tool(square: Square) { step(it => it.worked(@tool, [square])) }

pub fn begin_stroke(square: Square) {
  begin(:stroke)
  continue_stroke([square])
}

// Any other change ends a stroke, such as an undo while the pointer is still down.
pub fn continue_stroke(squares: [Square]) {
  if @unfinished?.gesture == :stroke { save(@current.worked(@tool, squares)) }
}

pub fn end_stroke() {
  if @unfinished?.gesture == :stroke { settle() }
}

pub fn type_title(title: Str) {
  if @unfinished?.gesture != :typing { begin(:typing) }
  save(@current.titled(title))
}

pub fn end_typing() {
  if @unfinished?.gesture == :typing { settle() }
}

pub fn undo_change() {
  settle()
  var earlier = copy @current
  if @history.undo(edit earlier) { save(earlier) }
}

pub fn redo_change() {
  settle()
  var later = copy @current
  if @history.redo(edit later) { save(later) }
}
