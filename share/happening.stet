import time
import ./shelf_life { Lifespan }

// What someone can do to a question or its answer, as the question's history records it.
pub type Happening =
  | accepted
  | replaced
  | confirmed(earned: Lifespan)
  | challenged(what_changed: Text)
  | kept
  | retired
  // Older releases saved this for the next two.
  | reworded(earlier_title: Text, earlier_details: Text)
  | retitled(earlier_title: Text, earlier_details: Text)
  | details_reworded(earlier_details: Text)
  | withdrew
  | end_date_set(day: time.Date)
  | end_date_moved(day: time.Date)
  | end_date_removed
  | retired_ended  // `retired` settles a challenge, and here there was none.

// These could be done over and over with nobody else's help, so each member has a limit on them.
pub fn Happening.is_amendment(self) -> Bool {
  self is :withdrew | :end_date_set(_) | :end_date_moved(_) | :end_date_removed
}
