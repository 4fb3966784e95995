// Reject bands with no keep band between them are one group, and one block rejects them all.

import ./requirements { Band, Requirements }

// Returns each group as the band from its lowest frequency to its highest, from low to high. The
// requirements must have passed their check.
pub fn groups(wanted: Requirements) -> List<Band> {
  var found = List<Band>()
  for band in wanted.reject.sorted_by(band => band.from) {
    if found.last() is some(last) and not is_parted(last, band, wanted.keep) {
      found[found.size - 1] = Band { from: last.from, to: max(last.to, band.to) }
    } else {
      found.push(band)
    }
  }

  found
}

// Says whether a keep band lies above `lower` and below `upper`.
fn is_parted(lower: Band, upper: Band, keep: [Band]) -> Bool {
  keep.any(kept => lower.to < kept.from and kept.to < upper.from)
}

// Returns what's asked of a group's block, if it could have all of the ripple.
pub fn alone(wanted: Requirements, group: Band) -> Requirements {
  Requirements { ..wanted, reject: [group] }
}
