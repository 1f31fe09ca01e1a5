// Tells people what became of a change to the season, and offers to undo or redo it.
import widgets/toasts
import ./deeds { Deed }

// An offer is about one step, so it ends when the season next changes.
pub helper change_notices(on.undo, on.redo) {
  var undo_notice = ""

  action offer_undo(message: Text) {
    restart if running

    if await toasts.show_with_button(message, "Undo") { on.undo() }
  }

  action offer_redo() {
    restart if running

    if await toasts.show_with_button(@undo_notice, "Redo", duration: 0s) { on.redo() }
  }

  pub fn end_offers() {
    offer_undo.stop()
    offer_redo.stop()
  }

  pub fn done(deed: Deed) {
    end_offers()
    if deed.notice is some(message) { offer_undo(message) }
  }

  // The season was already as the deed would leave it, so there's nothing to undo.
  pub fn already_done(deed: Deed) {
    if deed.notice is some(message) { toasts.show(message) }
  }

  pub fn undone(deed: Deed) {
    // The last Undo's notice stays without its button, or a quick second press would hide it.
    if offer_redo.running { toasts.show(@undo_notice) }
    @undo_notice = "Undid {deed.name}."
    end_offers()
    offer_redo()
  }

  pub fn redone(deed: Deed) {
    end_offers()
    toasts.show("Redid {deed.name}.")
  }

  pub fn out_of_date() {
    toasts.show(
      "Not saved. Another tab had changed the season, and this one now shows that. Check it, and try again.",
      kind: :warning,
      duration: 15s,
    )
  }
}
