// Judges whether the averaged rates are sure enough to measure a load against, or to resume one by.
//
// Some times mislead, such as one with a rebound in it. Each kind has its Share of the rates, which
// fades as later readings come in. What can spoil a trial once it has begun is in trial.stet.

import ./average { Share }
import ./profile { Phase, Profile }
import ./switches { Switch }
import ./trial { Scope }

// Whether misleading times count for too much of the rates. If they don't, about a hundredth of
// their error can still get through.
fn matters(share: F64) -> Bool { share > 0.01 }

pub type Trust {
  smoothing: Duration,
  // How much of `smoothing` the readings since the start have covered.
  pub readonly seen: Duration = 0s,
  // Readings that lack units, or have a rebound in them. Only a rebound's average is known, so what
  // it drew above or below that has been taken for other use.
  blurred: Share = Share {},
  // Readings from before the latest outage with a reset in it, and when that outage ended.
  stale: Share = Share {},
  outage_ended: Moment? = none,
}

pub fn Trust.new(smoothing: Duration) -> Trust { Trust { smoothing } }

// Notes that the rates cover some more time.
pub fn Trust.cover(edit self, time: Duration) { @seen = min(@seen + time, @smoothing) }

// Notes a reading that has replaced `weight` of the rates.
pub fn Trust.observe(edit self, profiles: [Profile], weight: F64, has_rebound: Bool) {
  @blurred.add(has_rebound, weight)

  // When a load goes idle or wakes, other use is taken to be as it was, and isn't shown afresh.
  if matters(@stale.value) and not profiles.any(each => each.has_changed()) {
    @stale.add(false, weight)
  }
}

// Notes that a count which may lack some units has got into the rates.
pub fn Trust.note_short_count(edit self) { @blurred.fill() }

// Notes a reset between two readings. Other use may have become anything in an outage, and a second
// reset doesn't show what.
pub fn Trust.note_reset(edit self, from: Moment, to: Moment, is_outage: Bool) {
  if is_outage or @outage_ended == from { @stale.fill() }
  if is_outage { @outage_ended = to }
}

// Whether the readings since the start have yet to cover `smoothing`.
pub fn Trust.is_starting(self) -> Bool { @seen < @smoothing }

// Whether the readings have shown other use well enough to resume or measure a load by.
pub fn Trust.knows_other_use(self) -> Bool { not @is_starting() and not matters(@stale.value) }

// Whether a load's latest order has yet to show on the meter for `smoothing`.
pub fn Trust.is_recent(self, load: Profile, now: Moment) -> Bool {
  now - load.changes_at() < @smoothing
}

// What the orders that were just given could measure, if anything. The switches have those orders,
// and the profiles don't yet.
pub fn Trust.scope(self, switches: [Switch], profiles: [Profile], now: Moment) -> Scope? {
  require switches.size == profiles.size

  // Neither a pause nor a forced resume waits for other use to be known.
  if not @knows_other_use() { return none }
  for i, load in profiles {
    if @would_mislead(load, is_switched: switches[i].is_paused != load.is_paused(), now: now) {
      return none
    }
  }

  if matters(@blurred.value) { :rebounds_only } else { :any_rate }
}

// Whether the rates rest on a guess about a load, whose error would be put down to those that are
// being switched.
fn Trust.would_mislead(self, load: Profile, is_switched: Bool, now: Moment) -> Bool {
  // When a load went idle or woke is only a guess.
  if load.has_changed() { return true }
  if not is_switched {
    return @is_recent(load, now) and Phase.all.any(phase => load.is_guess(phase))
  }

  // For one that's switched, that matters for as long as the rates are averaged over that time.
  (not load.is_idle and matters(load.changing.value)) or would_spoil_its_rebound(load)
}

// Whether a paused load lately drew a steady rate that's still a guess, though the rebound that its
// resume would measure isn't one. The error in the first would be put down to the second.
fn would_spoil_its_rebound(load: Profile) -> Bool {
  load.is_paused()
    and load.is_guess(:steady)
    and not load.is_guess(:resumed)
    and matters(load.share_steady.value)
}
