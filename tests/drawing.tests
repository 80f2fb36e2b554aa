// Draws options, knowledge and drafts for an interview in a random world.
import acquire { Knowledge, Options }
import random { Rng }
import ./world { Values, World, answered }

pub type Few = Int where 0 <= it <= 3

pub const gap_limits: List<Int> = [1, 2, 5, Int.max_value()]

pub fn options_of(more_refusals: Few, gaps: Few) -> Options {
  Options { refusals_to_confirm: 1 + more_refusals, gap_limit: gap_limits[gaps] }
}

// Half of these have no limit on double checks. Searches have the default limit.
pub fn random_options(gaps: Few, edit rng: Rng) -> Options {
  Options {
    refusals_to_confirm: if rng.chance(0.5) { Int.max_value() } else { rng.between(1, 5) },
    gap_limit: gap_limits[gaps],
  }
}

// The same, with searches that either give up very soon or never do.
pub fn random_options_and_search_limit(gaps: Few, edit rng: Rng) -> Options {
  var options = random_options(gaps, edit rng)
  options.search_limit = if rng.chance(0.3) { rng.between(1, 30) } else { Int.max_value() }
  options
}

pub fn checks_every_way(options: Options) -> Bool { options.refusals_to_confirm == Int.max_value() }

// Some of the expert's rules, some answers from another interview, and some about random examples.
pub fn true_knowledge(world: World, edit rng: Rng) -> Knowledge {
  (rule_share, answer_share) = (rng.float() - 0.3, rng.float() * 2.0 - 1.0)
  other = acquire.learn(world.pool, question => world.judge(question))

  var answers = other.history.filter(_ => rng.float() < answer_share)
  has_acceptances = rng.chance(0.5)
  for _ in 0..rng.below(60) {
    values = world.examples[rng.between(1, world.examples.size - 1)]
    is_refused = world.refuses(values)
    if is_refused or has_acceptances { answers.push(answered(world, values, is_refused)) }
  }

  rng.shuffle(edit answers)
  for edit each in answers { rng.shuffle(edit each.values) }
  Knowledge { rules: world.rules.filter(_ => rng.float() < rule_share), answers }
}

// Some of these come in bursts, some are repeats, and in a short interview, some come after the
// end.
pub fn random_offers(world: World, edit rng: Rng) -> List<List<Values>> {
  (share, fullness) = (rng.float(), 0.5 + rng.float())
  List.filled_by(rng.between(1, 60), _ => {
    count = if rng.chance(share) { rng.between(1, 3) } else { 0 }
    List.filled_by(count, _ => random_draft(world, fullness, edit rng))
  })
}

pub fn random_draft(world: World, fullness: F64, edit rng: Rng) -> Values {
  var draft =
    world.domains.map(domain => if rng.float() < fullness { rng.choice(domain) } else { none })
  at = rng.below(draft.size)
  draft[at] = rng.choice(world.domains[at])
  draft
}
