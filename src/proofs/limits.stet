// Why a report that leaves something undecided shows that a limit was reached.
part of promises

pub proof fn only_a_limit_leaves_undecided(learner: Learner, pool: Pool, options: Options) {
  require learner.was_made_from(pool, options) and learner.question is none

  claim if learner.report() returns report {
    report.undecided.is_empty() or is_at_a_limit(report, pool, options)
  }

  causes = learner.state.evidence.causes
  if learner.report() returns report {
    prove every cause in causes {
      gap_count(causes, cause.refusal.positions)
        <= report.gaps.count(gap => gap.shows_just(cause.refusal.positions))
    } by {
      each_gap_is_counted(causes, cause.refusal.positions)
      more_gaps_count_more(gap_examples(causes), report.gaps, cause.refusal.positions)
    }

    prove every candidate in pool.candidates {
      if has_spread_gaps(causes, candidate.scope(), options.gap_limit) {
        are_spread_over(report.gaps, candidate.scope(), options.gap_limit)
      }
    } by {
      spread_is_reported(causes, report.gaps, candidate.scope(), options.gap_limit)
    }
  }
}

proof fn spread_is_reported(causes: [Cause], gaps: [Example], scope: [Size], gap_limit: Int) {
  require every cause in causes { cause.refusal.example.shows_just(cause.refusal.positions) }
  require gap_examples(causes).is_prefix_of(gaps) and has_spread_gaps(causes, scope, gap_limit)

  claim are_spread_over(gaps, scope, gap_limit)

  prove gap_examples(causes).count(gap => shows_several_of(gap, scope))
    <= gaps.count(gap => shows_several_of(gap, scope))
  prove every cause in causes {
    if is_gap_among(cause, scope) { has_gap_on_several_of(gaps, cause.refusal.positions, scope) }
  }
}

proof fn more_gaps_count_more(first: [Example], all: [Example], positions: [Size]) {
  require first.is_prefix_of(all)

  claim first.count(gap => gap.shows_just(positions)) <= all.count(gap => gap.shows_just(positions))
}

proof fn each_gap_is_counted(causes: [Cause], positions: [Size]) {
  require every cause in causes { cause.refusal.example.shows_just(cause.refusal.positions) }

  claim gap_count(causes, positions) <= gap_examples(causes).count(gap => gap.shows_just(positions))

  if causes.size > 0 { each_gap_is_counted(causes[..causes.size - 1], positions) }
}
