fn old_rewording(earlier_title: Str) -> ShownEvent {
  ShownEvent {
    id: "",
    person: "mo",
    author: "",
    is_by_author: false,
    happened_at: Moment.epoch(),
    happening: :reworded(earlier_title, ""),
  }
}

test "a rewording that an earlier release saved goes by the next title that's known" {
  events = [old_rewording("Bus?"), old_rewording("Taxi?"), old_rewording("Taxi?")]
  expect List.filled_by(3, i => describe(events[i], events[..i], "Bus?")) == [
    "reworded the question's details",
    "reworded the question, which was: “Taxi?”",
    "reworded the question's details",
  ]
}
