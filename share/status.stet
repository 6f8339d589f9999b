// Where a question stands. It's open until it has an answer, and reopened while that's challenged.
pub table Status | label: Str {
  open           | "Open"
  fresh          | "Fresh"
  stale          | "Stale"
  reopened       | "Reopened"
}
