// Finds the work that a gate hides. Where a gate is open or shut across a whole run of tiles, one
// side of a mix can't be seen, so it needn't be worked out.

import ./graph { Id }
import ./jobs { Cutoff, Jobs }

// Returns the cutoff under which each job can be skipped, in the jobs' order.
pub fn find(jobs: Jobs) -> List<Cutoff?> {
  var places = Map<Id, Size>()
  for place, job in jobs.order {
    if job is :signal(id) { places[id] = place }
  }

  // A signal has a cutoff if all of its readers agree on one.
  var agreed = Map<Id, Cutoff?>(), cutoffs = List<Cutoff?>.filled(jobs.order.size, none)
  for place, job in reverse jobs.order {
    if job is :signal(id) and agreed.get(id) is some(some(cutoff)) {
      // The gate has to be known in time. One that has no job is known for the whole band.
      if (places.get(cutoff.gate) else -1) < place { cutoffs[place] = cutoff }
    }

    own = jobs.cutoffs(job)
    for n, input in jobs.inputs(job) {
      cutoff = own[n] else cutoffs[place]
      edit so_far = agreed.get_or_insert(input, cutoff)
      if so_far != cutoff { so_far = none }
    }
  }

  cutoffs
}
