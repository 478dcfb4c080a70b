// A person's own drawing, and perhaps one from a link that lies on top of it. Only their own is
// ever saved, and a link's becomes their own only by `keep_link`.
import extra/undo { History }
import ./drawing { Drawing }
import ./postcard { Postcard }
import ./sun { Sun }

// `history` has the earlier versions of their own drawing, and `link_history` those of the link's.
pub type Desk {
  pub readonly own: Postcard,
  pub readonly linked: Postcard? = none,
  history: History<Drawing>,
  link_history: History<Drawing>,
}

pub fn Desk.new(take own: Postcard) -> Desk {
  history = History<Drawing>.new(max_steps: 200)
  Desk { own, history, link_history: history }
}

pub fn Desk.shown(self) -> Postcard { @linked else @own }

// Their own drawing, its sun and its steps to undo and redo are all as they were.
spec fn Desk.keeps_own(self, earlier: Desk) -> Bool {
  identical(@own, earlier.own) and identical(@history, earlier.history)
}

// With none, their own drawing shows again.
pub fn Desk.show_link(edit self, take card: Postcard?) {
  claim @keeps_own(old self) and identical(@linked, old card)

  @linked = card
  @link_history.clear()
}

// One Undo then brings back the drawing that this replaces, even if the two are alike.
pub fn Desk.keep_link(edit self) {
  claim @own == old @shown() and @linked is none

  card = @linked.take() else return
  @history.record(@own.drawing)
  @own = card
}

pub fn Desk.set_sun(edit self, sun: Sun) {
  claim @own.drawing == old @own.drawing
  claim if old @linked is not none { @keeps_own(old self) and @linked is not none }

  if edit @linked is some(card) { card.sun = sun } else { @own.sun = sun }
}

// With `joins_last_step`, one Undo takes back this change and the one before it.
pub fn Desk.change_to(edit self, drawing: Drawing, joins_last_step: Bool = false) {
  claim @shown() == Postcard { drawing, sun: old @shown().sun }
  claim if drawing == old @shown().drawing { identical(self, old self) }
  claim if old @linked is not none { @keeps_own(old self) }
  claim (@linked is none) == (old @linked is none)

  if drawing == @shown().drawing { return }
  if edit @linked is some(card) {
    if not joins_last_step { @link_history.record(card.drawing) }
    card.drawing = drawing
  } else {
    if not joins_last_step { @history.record(@own.drawing) }
    @own.drawing = drawing
  }
}

// Undo brings back the drawing that this replaces.
pub fn Desk.replace_own(edit self, card: Postcard) {
  claim @own == card and @linked == old @linked

  if card.drawing != @own.drawing { @history.record(@own.drawing) }
  @own = card
}

pub fn Desk.can_undo(self) -> Bool { @linked is not none or @history.can_undo() }

pub fn Desk.can_redo(self) -> Bool {
  if @linked is none { @history.can_redo() } else { @link_history.can_redo() }
}

// On a link's drawing that has no change left to undo, this puts it away.
pub fn Desk.undo(edit self) {
  claim if old @linked is not none {
    @keeps_own(old self) and (@linked is not none) == old @link_history.can_undo()
  }

  if edit @linked is some(card) {
    if not @link_history.undo(edit card.drawing) { @linked = none }
  } else {
    @history.undo(edit @own.drawing)
  }
}

pub fn Desk.redo(edit self) {
  claim if old @linked is not none { @keeps_own(old self) and @linked is not none }

  if edit @linked is some(card) {
    @link_history.redo(edit card.drawing)
  } else {
    @history.redo(edit @own.drawing)
  }
}
