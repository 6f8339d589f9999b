// Where a question stands.
pub table Status | label: Str {
  open           | "Open"
  fresh          | "Fresh"
  stale          | "Stale"
}
