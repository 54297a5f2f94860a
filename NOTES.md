# Notes

## Open questions
None.

## Rules that must always hold
Rules 1, 8 and 9 hold apart from the limits that README.md warns of.

1. The tones that I get are the ones in my signal, and noise isn't reported as a tone.
2. A real oscillation comes back as one tone, and never as two mirror images.
3. The baseline and the tones together never have more unknowns than my samples can determine.
4. Every growing tone is flagged, and no other is.
5. A signal of all zeros gives an empty list, whatever baseline is given.
6. The check is honest: the samples that were held back have no say in the baseline or the tones,
   nor in the strike or the mean that it's measured from.
7. I never get a NaN or an infinity in a tone or a baseline. Input that makes no sense is refused.
8. The rounding of my readings to a few significant digits isn't reported as a tone.
9. A faint tone that my readings do show is still reported.
10. With an estimated baseline, adding the same amount to every sample moves the baseline by that
    amount and leaves my tones as they were, apart from rounding.
11. The baseline is perfectly steady, and isn't a tone. It's never listed or flagged, and takes none
    of `max_poles`. Tones that the limit drops don't pull it.
12. A given baseline comes back exactly, and real samples never get one with an imaginary part.
13. Rounding is judged on the readings as I passed them, with or without a baseline.
14. Starting at the strike gives the baseline, tones and errors that I'd get by cutting the record at
    the reported start myself, and holding back as many samples.
15. Starting at the strike changes neither how many samples are held back nor what's refused as bad
    input. With the option off, the start is 0.
16. A few stray counts in a quiet stretch don't cost me a tone that's many steps high.
17. Unless `has_more` is true, the tones never fit the fitted samples worse than an empty list would,
    apart from a float's rounding. With an estimated baseline, that means no worse than their mean.

## Other rules
- The same samples always give the same answer.
- Growth is flagged however small it is, so a steady tone in noise is flagged about half the time.
- A poor check never fails the call.
- If the tones would break rule 17, those that cancel are left out. The list is empty if the rest
  would break it too, or if none of them has a tenth of the signal's strength. That's decided before
  `max_poles` cuts the list.
- Too few samples, or none, give an empty list and not a failure.
- A tone that changes by less than 1 part in 10^12 per sample has a decay rate of exactly 0.
- A real signal that alternates in sign is one tone, at half of the sampling rate.
- A spike in the first sample is a tone that falls to about 10^-16 of itself in one sample.
- A tone that grows from a start too small for a float is still listed and flagged, with amplitude 0.
  It then adds nothing to `value_at`, and shows in the errors. Rule 17 comes first.
- A tone under about 10^-12 of the strongest is taken for rounding, even with `noise: 0`. That floor
  rises with the record's length, to 10^-9 at a million samples. Unless `noise` is given, an exact
  signal that settles can still get a false tone under this floor, and under the baseline's below.
- Unless `noise` is given, runs of equal readings are taken as a sign of rounding, and tones that
  are smaller than that rounding aren't reported. A clipped wave's flat tops can pass for such runs.
- Long runs of equal readings can hide a short tone elsewhere in the record. One such tone is still
  found if it's over two steps high, stronger than the runs' own errors, and all that's missing.
- In rounded readings, a tone under one step is found if the record is long enough. It may be left
  out if the readings repeat, as on a flat or slow signal or a periodic one, since their rounding
  can then make such a tone.
- Unless `noise` is given, a tone under 10^-5 of the strongest, in a signal that fades or swells,
  has to stand about 20 times above the noise. Single precision's errors look like such tones, and a
  few still get through. In rounded readings whose step differs between the two ends, about 5 times
  is enough.
- `max_poles` never splits an oscillation, and never passes over one to keep a weaker exponential.
- If `max_poles` cuts a list in which tones cancel, as a ramp's or close modes do, it ranks each by no
  more than it explains alone, and fits the amplitudes and phases of those that it keeps again.
- A baseline with an imaginary part that's given for real samples is refused, as `bad_baseline`.
- An estimated baseline that's too large for a float fails the call, as `out_of_range`.
- Only the fitted samples decide whether a signal is all zeros, or all equal.
- With an estimated baseline, an exact ramp is one tone that decays very slowly. So is an exponential
  that grows or fades by under 3 parts in 10^8 over the whole record.
- `max_poles` ranks the tones on the samples less the baseline. So it keeps a tone that cancels a
  huge baseline ahead of the others.
- Unless `noise` is given, readings that rest within half a step of a given baseline are taken as its
  rounding, so that difference isn't a tone. Resting takes 16 equal readings in a row, or a quarter of
  a short record and at least 5. So does a quiet stretch whose stray counts are set aside.
- A tone under about 10^-15 of the baseline is taken for a float's rounding, even with `noise: 0`.
- In finding the strike, distances tie if only a float's rounding separates them, which is about
  10^-15 of the largest sample or the baseline. So 13.81 and 5.81 tie around 9.81. Real samples that
  are measured from 0 are compared exactly.
- If every sample is held back, the start is 0.
