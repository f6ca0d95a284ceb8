// Rules about several calls. These functions are only here to be proved.
part of peaklimiter

// Wherever the meter and the clock stand after a restart, each load has the rank, the state, the
// minimum times and the longest pause that it had, and all that had been learned of it. It's idle
// just if it was. Only a window that's been made longer can be too long for a load's pauses.
fn restart(limiter: Limiter, settings: Settings, at: Moment, total: u64) -> Limiter
    fails BadSetting {
  claim succeeds
    == (settings.is_valid()
      and (settings.window <= limiter.settings.window
        or switches.can_pause_for(limiter.switches, settings.window))
      and total <= (settings.counter_max else total)
      and ledger.has_window(settings.window, settings.origin, at))
  claim if succeeds { result.switches == limiter.switches }
  claim if succeeds {
    every i, before in limiter.forecast.profiles {
      result.forecast.profiles[i].has_estimates_of(before)
        and result.forecast.profiles[i].is_idle == before.is_idle
    }
  }

  Limiter.new(settings, limiter.loads(), at, total)
}

data Reading { at: Moment, total: u64, is_vouched: Bool }

// Returns the orders of the last reading before a restart, and of the first one after it.
fn orders_around_restart(
  take limiter: Limiter,
  last: Reading,
  start: Reading,
  next: Reading,
) -> (List<Order>, List<Order>) {
  // A load that's in both is switched back, and only once it has had its minimum time.
  claim if succeeds {
    every load in old limiter.switches {
      every before in result.0 {
        every after in result.1 {
          if before.load == load.name and after.load == load.name {
            after.action != before.action
              and next.at - last.at
                >= if before.action == :pause { load.min_off } else { load.min_on }
          }
        }
      }
    }
  }

  // A restart doesn't make a pause last longer. A load that the one paused, the other resumes, if
  // it has had its longest pause by then and may be switched.
  claim if succeeds {
    every load in old limiter.switches {
      every before in result.0 {
        if before.load == load.name
            and before.action == :pause
            and load.max_pause is some(longest)
            and next.at - last.at >= max(longest, load.min_off) {
          any after in result.1 { after.load == load.name and after.action == :resume }
        }
      }
    }
  }

  earlier = limiter.update(last.at, last.total, last.is_vouched).orders
  var restarted = restart(limiter, limiter.settings, start.at, start.total)
  (earlier, restarted.update(next.at, next.total, next.is_vouched).orders)
}
