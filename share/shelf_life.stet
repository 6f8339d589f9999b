// How long an answer counts as fresh. A month is 30 days, so that doubling is exact.
import time

pub table Lifespan | days: Int | label: Str | short_label: Str {
  one_month        | 30        | "1 month"  | "1 mo"
  two_months       | 60        | "2 months" | "2 mo"
  four_months      | 120       | "4 months" | "4 mo"
  eight_months     | 240       | "8 months" | "8 mo"
  one_year         | 365       | "1 year"   | "1 yr"
}

pub table Lifespan.doubled(self) -> Lifespan {
  :one_month                 => :two_months
  :two_months                => :four_months
  :four_months               => :eight_months
  :eight_months or :one_year => :one_year
}

claim every lifespan: Lifespan { lifespan.doubled().days == min(2 * lifespan.days, 365) }

// An answer's latest lifespan, which began when it was accepted or last confirmed. Freshness is
// worked out from this whenever it's needed, so no job has to run for an answer to go stale.
pub data ShelfLife { since: Moment, lifespan: Lifespan }

pub fn ShelfLife.starting(now: Moment) -> ShelfLife {
  claim result.since == now and result.lifespan.days == 30
  claim not result.began_with_confirmation()

  ShelfLife { since: now, lifespan: :one_month }
}

pub fn ShelfLife.confirmed(self, now: Moment) -> ShelfLife {
  claim result.since == now and result.lifespan.days == min(2 * @lifespan.days, 365)
  claim result.began_with_confirmation()

  ShelfLife { since: now, lifespan: @lifespan.doubled() }
}

// What began a lifespan isn't saved. But accepting always gives one month, and confirming never
// does, as the claims above say.
pub fn ShelfLife.began_with_confirmation(self) -> Bool { @lifespan is not :one_month }

pub fn ShelfLife.ends_at(self) -> Moment { @since + 24h * @lifespan.days }

pub fn ShelfLife.is_fresh(self, now: Moment) -> Bool {
  claim result == (now.micros() < @since.micros() + @lifespan.days * 86_400_000_000)

  // Nobody is told to trust an answer that has gone unchecked for a year.
  claim if now - @since >= 24h * 365 { not result }

  now - @since < 24h * @lifespan.days
}

// A part of a day counts as one, so this is 0 only once the answer is stale.
pub fn ShelfLife.days_left(self, now: Moment) -> Int {
  claim (result > 0) == @is_fresh(now)

  days_used = (now - @since) / 24h
  (@lifespan.days - days_used).clamp(0, @lifespan.days)
}

// The first day on which an answer no longer holds. It comes when that day begins for whoever set
// it, and everyone is shown the same `day`, whatever their own time zone.
pub data EndDate { day: time.Date, comes_at: Moment, set_at: Moment }

pub fn EndDate.has_come(self, now: Moment) -> Bool { now >= @comes_at }

pub fn EndDate.cuts_short(self, life: ShelfLife) -> Bool { @comes_at <= life.ends_at() }

// A part of a day counts as one here too.
pub fn EndDate.days_left(self, now: Moment) -> Int {
  claim (result > 0) != @has_come(now)

  if @has_come(now) { 0 } else { (@comes_at - now - 1us) / 24h + 1 }
}
