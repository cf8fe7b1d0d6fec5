// Laws about how the answers to two calls of `plan` compare, if they differ in the limit, the
// threshold or the earlier routing.

part of proved

pub type Answer = planned(Plan) | refused(PlanError)

fn Settings.answer(self, limit: Int?, earlier_routing: Routing? = none) -> Answer {
  made = @plan(limit, earlier_routing) catch problem { return :refused(problem) }
  :planned(made)
}

// Once one limit has been refused, the answer to any other is known.
pub fn try_two_limits(
  settings: Settings,
  earlier_routing: Routing?,
  first: Int,
  second: Int,
) -> (Answer, Answer) {
  claim if result.0 is :refused(:limit_too_low(least)) { first < least }
  claim if result.0 is :refused(:limit_too_low(least)) and second >= least {
    result.1 is :planned(_)
  }

  claim if result.0 is :refused(:limit_too_low(least)) and 0 <= second < least {
    result.1 is :refused(:limit_too_low(again)) and again == least
  }

  claim if result.0 is :refused(:limit_too_low(_)) and second < 0 {
    result.1 is :refused(:negative_limit)
  }

  (settings.answer(first, earlier_routing), settings.answer(second, earlier_routing))
}

// How a plan with a limit, or its refusal, compares with the plan without one.
pub fn plan_without_and_with(settings: Settings, limit: Int) -> (Answer, Answer) {
  spec tallies = settings.counts.tallies

  claim if result.0 is :planned(unlimited) and unlimited.need <= limit {
    result.1 is :planned(limited) and identical(limited, unlimited)
  }

  claim if result.0 is :planned(unlimited)
      and result.1 is :planned(limited)
      and unlimited.need > limit
      and settings.heavy_threshold is none {
    is_lowered_for_floods(
      limited.heavy_threshold,
      unlimited.heavy_threshold,
      tallies.values(),
      settings.workers,
      settings.copy_cost,
    )
      or (limited.heavy_threshold == 1 and any worker in 0..settings.workers {
        limit < records_if_hashed(tallies.entry_list(), settings.workers, settings.seed, worker)
      })
  }

  claim if result.0 is :planned(unlimited) and result.1 is :refused(:limit_too_low(least)) {
    least <= unlimited.need and any worker in 0..settings.workers {
      least <= records_if_hashed(tallies.entry_list(), settings.workers, settings.seed, worker)
    }
  }

  (settings.answer(none), settings.answer(limit))
}

// A threshold that the caller never chose doesn't get a limit refused: a threshold of 1, which
// makes every key with a record heavy, would do no better.
pub fn plan_by_default_and_finely(settings: Settings, limit: Int) -> (Answer, Answer) {
  require settings.heavy_threshold is none

  claim if result.0 is :refused(:limit_too_low(least)) {
    result.1 is :refused(:limit_too_low(fine_least)) and least <= fine_least
  }

  (settings.answer(limit), Settings { ..settings, heavy_threshold: 1 }.answer(limit))
}

// How a plan with an earlier routing, or its refusal, compares with the fresh one.
pub fn plan_fresh_and_again(settings: Settings, limit: Int?, earlier: Routing) -> (Answer, Answer) {
  claim if result.0 is :refused(problem) and problem is not :limit_too_low(_) {
    result.1 is :refused(again) and again == problem
  }

  claim if result.0 is :planned(fresh) {
    not fresh.kept_earlier_routing
      and result.1 is :planned(again)
      and if again.kept_earlier_routing {
        identical(again.routing, earlier)
          and is_kept_threshold(
            again.heavy_threshold, fresh.heavy_threshold, earlier, settings.counts,
            settings.copy_cost,
          )
          and again.peak_load_if_hashed == fresh.peak_load_if_hashed
      } else {
        identical(again, fresh)
      }
  }

  claim if result.0 is :planned(fresh)
      and result.1 is :planned(again)
      and again.kept_earlier_routing {
    again.forecast.peak_load() * 100 <= fresh.forecast.peak_load() * 103
  }

  claim if result.0 is :planned(fresh) and result.1 is :planned(again) {
    again.kept_earlier_routing == should_keep(
      earlier, fresh, settings.counts, settings.copy_cost, settings.heavy_threshold, limit,
      settings.senders,
    )
  }

  (settings.answer(limit), settings.answer(limit, earlier))
}

// What an earlier routing does for a limit that's too low for any fresh plan.
pub fn refuse_fresh_and_try_earlier(
  settings: Settings,
  limit: Int,
  earlier: Routing,
) -> (Answer, Answer) {
  spec counts = settings.counts
  spec keys = counts.tallies.entry_list()
  spec threshold = settings.heavy_threshold else 1
  spec can_reuse =
    is_reusable(earlier, counts, settings.workers, settings.copy_cost, threshold, settings.seed)

  claim if result.0 is :refused(:limit_too_low(_)) and result.1 is :planned(kept) {
    can_reuse and kept.kept_earlier_routing and kept.heavy_threshold == threshold
  }

  // The least limit is the lower of the fresh one and a reusable routing's need. So one that fits
  // is never refused.
  claim if result.0 is :refused(:limit_too_low(fresh_least))
      and result.1 is :refused(:limit_too_low(least)) {
    fits_least = every worker in 0..earlier.workers {
      worker_need(earlier, keys, settings.senders, worker) <= least
    }

    fits_less = every worker in 0..earlier.workers {
      worker_need(earlier, keys, settings.senders, worker) < least
    }

    limit < least <= fresh_least
      and (least == fresh_least or (can_reuse and fits_least))
      and not (can_reuse and fits_less)
  }

  (settings.answer(limit), settings.answer(limit, earlier))
}
