// When a missing item may be claimed, and what may then be done with its claim.
import json { Json }
import sql
import time { Date }
import ./item { ClaimDays, Item, Items }
import ./refusal { Refusal }
import ./tag { Tag }

pub type ClaimedCents = Int where 1 <= it <= 100_000_000
pub type PaidCents = Int where 0 <= it <= 100_000_000

pub data Claim { claimed_cents: ClaimedCents, paid_cents: PaidCents? = none }

// A move's standing claims, which are those that haven't been withdrawn.
pub type Claims = Map<Tag, Claim>

pub type ClaimStatus = open | settled | recovered | withdrawn
pub ClaimStatus is Json
pub ClaimStatus is sql.Row

// Who is filing or withdrawing a claim.
pub type Claimant = family | officer

// How far behind UTC the last time zone is.
const max_utc_lag = 12h

fn has_ended_everywhere(day: Date, now: Moment) -> Bool {
  // That's from 12:00 UTC on the day after.
  claim result == (now >= day.start_of_day() + 36h)

  now - max_utc_lag >= day.start_of_day() + 24h
}

// Whether a claim for this item would be late if it were filed now.
pub fn is_late(item: Item, period: ClaimDays, now: Moment) -> Bool {
  claim result == (item.status() == :missing and not has_time_somewhere(item, period, now))

  item.claim_due_on(period) is some(last_day) and has_ended_everywhere(last_day, now)
}

pub fn check_filing(
  items: Items,
  standing: Claims,
  tags: [Tag],
  by: Claimant,
  period: ClaimDays,
  now: Moment,
) {
  claim succeeds == every tag in tags {
    items.get(tag) is some(item)
      and item.status() == :missing
      and not standing.has(tag)
      and (by == :officer or has_time_somewhere(item, period, now))
  }

  for tag in tags {
    item = items.get(tag) else fail Refusal { reason: :unknown_tag, tag }
    if item.status() != :missing { fail Refusal { reason: :not_missing, tag } }
    if standing.has(tag) { fail Refusal { reason: :already_claimed, tag } }
    if is_late(item, period, now) and by == :family { fail Refusal { reason: :too_late, tag } }
  }
}

// In the last time zone, the day of the delivery and a whole claim period haven't yet gone by.
spec fn has_time_somewhere(item: Item, period: ClaimDays, now: Moment) -> Bool {
  item.due_with is some(delivery)
    and now - 12h < delivery.signed_on.start_of_day() + 24h * (period + 1)
}

fn Claim.is_open(self, item: Item) -> Bool { @paid_cents is none and item.status() == :missing }

spec fn has_open_claim(items: Items, standing: Claims, tag: Tag) -> Bool {
  items.get(tag) is some(item)
    and item.status() == :missing
    and standing.get(tag) is some(filed)
    and filed.paid_cents is none
}

pub data Payment { tag: Tag, paid_cents: PaidCents }

pub fn check_settlement(items: Items, standing: Claims, payments: [Payment]) {
  claim succeeds == every payment in payments {
    has_open_claim(items, standing, payment.tag)
      and payment.paid_cents <= standing[payment.tag].claimed_cents
  }

  // Nobody is paid for a thing that they've already got back.
  claim if succeeds {
    every payment in payments { items[payment.tag].came_with is none }
  }

  for Payment { tag, paid_cents } in payments {
    item = items.get(tag) else fail Refusal { reason: :unknown_tag, tag }
    filed = standing.get(tag) else fail Refusal { reason: :no_open_claim, tag }
    if not filed.is_open(item) { fail Refusal { reason: :no_open_claim, tag } }
    if paid_cents > filed.claimed_cents { fail Refusal { reason: :over_claim, tag } }
  }
}

pub fn check_withdrawal(items: Items, standing: Claims, tags: [Tag], by: Claimant) {
  claim succeeds == every tag in tags {
    items.has(tag)
      and standing.has(tag)
      and (by == :officer or has_open_claim(items, standing, tag))
  }

  // A family can't set a payment or a denial aside, and so claim that item a second time.
  claim if succeeds and by == :family {
    every tag in tags { standing[tag].paid_cents is none }
  }

  for tag in tags {
    item = items.get(tag) else fail Refusal { reason: :unknown_tag, tag }
    filed = standing.get(tag) else fail Refusal { reason: :no_claim, tag }
    if by == :family and not filed.is_open(item) { fail Refusal { reason: :claim_not_open, tag } }
  }
}
