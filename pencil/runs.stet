// Finds the runs of equal readings in a record.

import ../numeric/complex { Complex, Scalar }

pub data Run { reading: Complex, start: Size, size: Size }

pub fn Run.end(self) -> Int { @start + @size }

pub fn of<T: Scalar>(samples: [T]) -> List<Run> {
  claim result.sum(run => run.size) == samples.size
  claim are_in_order(result, samples.size)

  var runs = List<Run>(), start = 0
  for n, sample in samples {
    invariant runs.sum(run => run.size) == start and are_in_order(runs, start)

    reading = sample.to_complex()
    if n + 1 < samples.size and samples[n + 1].to_complex() == reading { continue }
    runs.push(Run { reading, start, size: n + 1 - start })
    start = n + 1
  }

  runs
}

// Whether the runs follow one another, and all lie in a record of this size.
pub spec fn are_in_order(runs: [Run], sample_count: Int) -> Bool {
  every k in 0..runs.size {
    runs[k].start + runs[k].size <= sample_count
      and every j in 0..k { runs[j].start + runs[j].size <= runs[k].start }
  }
}
