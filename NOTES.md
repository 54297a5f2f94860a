# Notes

## Open questions
- **Should growth that's smaller than the noise be flagged?** SPEC.md says only that growing
  components are flagged. Missing one is the worse mistake, so every negative decay rate is flagged,
  and a steady tone in noise is flagged about half the time.

## Rules that must always hold
1. The tones that I get are the ones in my signal, and noise isn't reported as a tone.
2. A real oscillation comes back as one tone, and never as two mirror images.
3. I never get more tones than my samples can determine.
4. Every growing tone is flagged, and no other is.
5. A signal of all zeros gives an empty list.
6. The check is honest: the samples that were held back have no say in the tones.
7. I never get a NaN or an infinity in a tone. Input that makes no sense is refused.
