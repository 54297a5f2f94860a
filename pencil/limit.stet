// Keeps a list of components to a limit on their poles.
//
// Every pole is solved for first. A pencil that's cut to fewer gives blends of the signal's tones,
// and not the strongest of them.

import ../numeric/complex { Scalar }
import ../numeric/linear
import ./modes { Component }

// A component that's this many times as strong as the whole signal is being canceled by others.
const canceled_above = 2.0

pub fn pole_count(components: [Component]) -> Int {
  components.size + components.count(one => one.mode.is_pair)
}

// Returns the strongest components that fit in the limit. They're given from the strongest down.
pub fn cut<T: Scalar>(components: [Component], samples: [T], limit: Size) -> List<Component> {
  claim pole_count(result) <= min(limit, pole_count(components))
  claim if pole_count(components) <= limit { identical(result[..], components) }
  claim if components.all(one => one.mode.is_real()) { result.all(one => one.mode.is_real()) }

  if pole_count(components) <= limit { return components }

  if uncanceled(components, samples).size == components.size {
    return first_within(components, limit)
  }

  // Amplitudes that cancel, as a ramp's do, mean nothing apart. So a mode counts for no more than
  // it explains alone, and those that are kept are fitted again.
  ranked = components
    .map(one => Component { ..one, strength: min(one.strength, strength_alone(one, samples)) })
    .sorted_by(one => -one.strength)
  kept = first_within(ranked, limit)
  kept_modes = kept.map(one => one.mode)
  prove kept_modes.count(mode => mode.is_pair) == kept.count(one => one.mode.is_pair)
  modes.fit(kept_modes, samples, 0.0).components
}

// Returns the components that others aren't canceling.
pub fn uncanceled<T: Scalar>(components: [Component], samples: [T]) -> List<Component> {
  claim pole_count(result) <= pole_count(components)
  claim if components.all(one => one.mode.is_real()) { result.all(one => one.mode.is_real()) }

  ceiling = canceled_above * linear.length(samples)
  components.filter(one => one.strength <= ceiling)
}

fn strength_alone<T: Scalar>(component: Component, samples: [T]) -> F64 {
  modes.fit([component.mode], samples, 0.0).components.first()?.strength else 0.0
}

fn first_within(components: [Component], limit: Size) -> List<Component> {
  claim result.size <= components.size and identical(result[..], components[..result.size])
  claim pole_count(result) <= min(limit, pole_count(components))

  var kept = copy components
  while pole_count(kept) > limit { _ = kept.pop() }
  kept
}
