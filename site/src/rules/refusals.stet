// Why a change isn't made, and what staff are told about that.

pub type Refusal =
  // It would break a rule about bookings, which the message gives.
  | booking_rule(message: Text)
  // The register would contradict itself. On the page, that's because the change names something
  // that has been deleted.
  | inconsistent
  // What it would replace or delete isn't as staff saw it. Usually another tab has changed that,
  // but this tab's Undo can too, under an open form.
  | stale
  // It could only be saved in place of text that can't be read.
  | no_room

// What staff were doing. Replacing the register and discarding unreadable text are deletions too.
pub type Attempt = form | deletion | undo_or_redo

// This is also said of a change that's made on the page, but that the browser then doesn't save.
pub const not_saved = "This browser couldn't save that change."

pub table words(refusal: Refusal, attempt: Attempt) -> Text {
  :booking_rule(message)  | _             => message
  :no_room                | _             => not_saved
  :inconsistent           | :form         => "This can't be saved, because something that it names was deleted in another tab."
  :stale                  | :form         => "This can't be saved, because another tab has changed or deleted it. Cancel to see how it stands now."
  :inconsistent or :stale | :deletion     => "That has changed since you were asked, so it wasn't deleted."
  :inconsistent or :stale | :undo_or_redo => "Another tab has changed the register, so that can't be done."
}
