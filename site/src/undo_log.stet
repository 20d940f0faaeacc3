// Undo. Whatever can change the text goes through here, and no other file says what a step is.
//
// - A step starts when the text is changed, unless the open step has the same cause.
// - It ends when another starts, when the menu or Undo is used, or as `ends_step` says when a
//   letter is let go.
// - A pluck is canceled if its letter is put back, and the steps are then as they were before it.
import extra/undo { History }
import ./press { Pointer }
import ./row { Row }
import ./tabletop { Happening, Tabletop }

type Cause = typing | menu | gesture

// What became of the letter that was held. One that's `landed` was set down or lost, and
// `landed_as_before` happens to leave the unedited text as it was before the pluck.
type Fate = none_held | kneaded | left_in | put_back | landed_as_before | landed

table ends_step(fate: Fate, is_interrupted: Bool) -> Bool {
  :none_held or :kneaded | _    => false
  :left_in or :put_back  | true => false
  _                      | _    => true
}

// A step that has ended is kept as the happening that takes it back. The open step runs from
// `start` to the row as it is now, and has no cause until it changes the text.
type Steps { ended: History<Happening>, start: Row, cause: Cause? = none }

fn Steps.note(edit self, before: Row, after: Row, cause: Cause) {
  if after.text() == before.text() or @cause == cause { return }
  @end_at(before)
  @cause = cause
}

fn Steps.end_at(edit self, end: Row, carried_id: Int? = none) {
  if end.text() != @start.text() {
    @ended.record(:new_text(@start.text(), :listed(end.shared_with(@start, carried_id))))
  }

  @start = end
  @cause = none
}

pub type UndoLog { steps: Steps, before_pluck: Steps }

pub fn UndoLog.new(start: Row) -> UndoLog {
  steps = Steps { ended: History<Happening>.new(), start }
  UndoLog { steps, before_pluck: steps }
}

pub fn UndoLog.can_undo(self, text: Str) -> Bool {
  @steps.ended.can_undo() or text != @steps.start.text()
}

// `after_caret` is how many symbols follow the caret.
pub fn UndoLog.type_text(edit self, edit scene: Tabletop, text: Str, after_caret: Int) {
  before = copy scene.plate.row
  scene.apply(:new_text(text, :after_caret(after_caret)))
  @steps.note(before, scene.plate.row, :typing)
}

// The text is from the menu or a link.
pub fn UndoLog.serve(edit self, edit scene: Tabletop, text: Str) {
  before = copy scene.plate.row
  scene.apply(:new_text(text, :after_caret(0)))
  @steps.end_at(before)
  @steps.note(before, scene.plate.row, :menu)
}

pub fn UndoLog.drag(edit self, edit scene: Tabletop, pointer: Pointer) {
  before = copy scene.plate.row
  scene.apply(:drag(pointer))
  if scene.plate.row.text() == before.text() { return }
  @before_pluck = @steps
  @steps.note(before, scene.plate.row, :gesture)
}

pub fn UndoLog.let_go(edit self, edit scene: Tabletop, is_interrupted: Bool) -> ignorable Fate {
  before = copy scene.plate.row
  carried_id = if scene.hand is :carrying(letter, _, _) { letter.id } else { none }
  fate = release(edit scene, is_interrupted)
  if fate == :put_back {
    @steps = @before_pluck
  } else {
    @steps.note(before, scene.plate.row, :gesture)
  }

  if ends_step(fate, is_interrupted) { @steps.end_at(scene.plate.row, carried_id) }
  fate
}

pub fn UndoLog.take_back(edit self, edit scene: Tabletop) {
  // If letting go has taken back a pluck, that's the one step that was asked for.
  if @let_go(edit scene, is_interrupted: false) is :put_back | :landed_as_before { return }
  @steps.end_at(scene.plate.row)
  var way_back = Happening.new_text(scene.plate.row.text(), :listed([]))
  @steps.ended.undo(edit way_back)
  scene.apply(way_back)
  @steps.start = scene.plate.row
}

fn release(edit scene: Tabletop, is_interrupted: Bool) -> Fate {
  (hand, is_kneading) = (copy scene.hand, scene.hand.is_kneading(scene.plate))
  scene.apply(if is_interrupted { :interruption } else { :let_go })
  match hand {
    :empty => :none_held
    :pulling(_) => if is_kneading { :kneaded } else { :left_in }
    :carrying(_, _, _) if hand.would_put_back(is_interrupted) => :put_back
    :carrying(_, _, source) if source.has_old_place and source.text == scene.plate.row.text() =>
      :landed_as_before
    :carrying(_, _, _) => :landed
  }
}
