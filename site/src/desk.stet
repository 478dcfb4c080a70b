// A person's own drawing, and perhaps one from a link that lies on top of it. Only their own is
// ever saved, and a link's becomes their own only when they change it.
import extra/undo { History }
import ./drawing { Drawing }
import ./postcard { Postcard }
import ./sun { Sun }

// `history` has the earlier versions of their own drawing.
pub type Desk {
  pub readonly own: Postcard,
  pub readonly linked: Postcard? = none,
  history: History<Drawing>,
}

pub fn Desk.new(take own: Postcard) -> Desk {
  Desk { own, history: History<Drawing>.new(max_steps: 200) }
}

pub fn Desk.shown(self) -> Postcard { @linked else @own }

// Their own drawing, its sun and the steps that Undo and Redo would take there are all as they
// were.
spec fn Desk.keeps_own(self, earlier: Desk) -> Bool {
  identical(@own, earlier.own) and identical(@history, earlier.history)
}

// With none, their own drawing shows again.
pub fn Desk.show_link(edit self, take card: Postcard?) {
  claim identical(self, Desk { ..old self, linked: old card })

  @linked = card
}

pub fn Desk.set_sun(edit self, sun: Sun) {
  claim @own.drawing == old @own.drawing
  claim if old @linked is not none { @own == old @own }

  if edit @linked is some(card) { card.sun = sun } else { @own.sun = sun }
}

// With `joins_last_step`, one Undo takes back this change and the one before it.
pub fn Desk.change_to(edit self, drawing: Drawing, joins_last_step: Bool = false) {
  claim @shown() == Postcard { drawing, sun: old @shown().sun }
  claim if drawing == old @shown().drawing { identical(self, old self) }
  claim if old @linked is not none { @keeps_own(old self) }

  if drawing == @shown().drawing { return }
  if @linked.take() is some(card) { @replace_own(card) }
  if not joins_last_step { @history.record(@own.drawing) }
  @own.drawing = drawing
}

// Undo brings back the drawing that this replaces.
pub fn Desk.replace_own(edit self, card: Postcard) {
  claim @own == card and @linked == old @linked

  if card.drawing != @own.drawing { @history.record(@own.drawing) }
  @own = card
}

pub fn Desk.can_undo(self) -> Bool { @linked is not none or @history.can_undo() }

pub fn Desk.can_redo(self) -> Bool { @linked is none and @history.can_redo() }

// On a link's drawing, this only puts it away.
pub fn Desk.undo(edit self) {
  claim if old @linked is not none { identical(self, Desk { ..old self, linked: none }) }

  if @linked.take() is none { @history.undo(edit @own.drawing) }
}

pub fn Desk.redo(edit self) {
  claim if old @linked is not none { identical(self, old self) }

  if @linked is none { @history.redo(edit @own.drawing) }
}
