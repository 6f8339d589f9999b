// Where a question stands. It's open until it has an answer, and reopened while that's challenged.
// An unchallenged answer is ended once its end date has come.
pub table Status | label: Str {
  open           | "Open"
  fresh          | "Fresh"
  stale          | "Stale"
  reopened       | "Reopened"
  ended          | "Ended"
}

// The tabs above the list of questions.
pub table Filter | label: Str {
  everything     | "All"
  open           | "Open"
  fresh          | "Fresh"
  stale          | "Stale"
}

pub table Filter.includes(self, status: Status) -> Bool {
  :everything | _                            => true
  :open       | :open or :reopened or :ended => true
  :fresh      | :fresh                       => true
  :stale      | :stale                       => true
  _           | _                            => false
}

claim every status: Status { Filter.fresh.includes(status) == (status is :fresh) }
claim every status: Status { Filter.stale.includes(status) == (status is :stale) }
