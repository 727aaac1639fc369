// Lemmas about mixtures, for the proofs about labels and sales.
part of mixture

// A wine whose harvests all count toward a name is wholly of it, and one with no such harvest has
// none.
pub proof fn all_or_nothing(mixture: Mixture, origin: Origin) {
  claim if every harvest, _ in mixture.parts { origins_of(harvest).has(origin) } {
    part_from(mixture, origin) == mixture.whole.value()
  }

  claim if every harvest, _ in mixture.parts { not origins_of(harvest).has(origin) } {
    part_from(mixture, origin) == 0
  }
}

// Two names that share no harvest can't make up more than the whole between them.
pub proof fn nothing_counts_twice(mixture: Mixture, a: Origin, b: Origin) {
  require every harvest: Harvest { not (a.covers(harvest) and b.covers(harvest)) }
  claim part_from(mixture, a) + part_from(mixture, b) <= mixture.whole.value()
}

pub proof fn grapes_make_the_whole(mixture: Mixture) {
  claim Grape.all.sum(it => part_from(mixture, :grape(it))) == mixture.whole.value()
}

// Each weight was rounded up by less than one.
pub proof fn weights_add_up(mixture: Mixture) {
  spec harvests = mixture.parts.keys()
  spec weights = mixture.weights.values()
  claim full_weight <= weights.sum() <= full_weight + harvests.size
  claim every harvest in harvests {
    0 <= part_of(mixture.parts, harvest) <= mixture.whole.value()
  }

  spec parts = mixture.parts.values().map(it => it.value())
  weights_of_sums(weights, parts, mixture.whole.value())
}

proof fn weights_of_sums(weights: [Int], parts: [Int], whole: Int) {
  require weights.size == parts.size
  require every i in 0..weights.size { is_weight(weights[i], parts[i], whole) }
  claim (weights.sum() - weights.size) * whole <= parts.sum() * full_weight <= weights.sum() * whole

  if weights.size > 0 {
    weights_of_sums(weights[..weights.size - 1], parts[..parts.size - 1], whole)
  }
}

// Adding two mixtures' parts blends them, if they're scaled in proportion to their volumes.
proof fn scaled_parts_blend(
  mixed: Mixture,
  a: Mixture,
  a_volume: Int,
  a_factor: Int,
  b: Mixture,
  b_volume: Int,
  b_factor: Int,
) {
  spec (a_whole, b_whole) = (a.whole.value(), b.whole.value())

  require a_whole * a_factor * b_volume == b_whole * b_factor * a_volume
  require mixed.whole.value() == a_whole * a_factor + b_whole * b_factor
  require every harvest: Harvest {
    part_of(mixed.parts, harvest)
      == part_of(a.parts, harvest) * a_factor + part_of(b.parts, harvest) * b_factor
  }

  require every origin: Origin {
    part_from(mixed, origin) == part_from(a, origin) * a_factor + part_from(b, origin) * b_factor
  }

  claim is_blend(mixed, a, a_volume, b, b_volume)

  // Each wine's scaled whole is the same share of the new whole as its volume is of the blend.
  prove (a_volume + b_volume) * a_factor * a_whole == a_volume * mixed.whole.value()
  prove (a_volume + b_volume) * b_factor * b_whole == b_volume * mixed.whole.value()
}
