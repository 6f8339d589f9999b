import ./shelf_life { Lifespan }

// What someone can do to an answer, as its question's history records it.
pub type Happening =
  | accepted
  | replaced
  | confirmed(earned: Lifespan)
  | challenged(what_changed: Text)
  | kept
  | retired
