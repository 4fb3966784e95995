// Reject bands with no keep band between them are one group, and one block rejects them all.

import ./requirements { Band, Requirements, is_valid }

// Returns each group as the band from its lowest frequency to its highest, from low to high.
pub fn groups_of(wanted: Requirements) -> List<Band> {
  claim if is_valid(wanted) { are_groups(result, wanted.reject, wanted.keep) }

  sorted = wanted.reject.sorted_by(band => band.from)
  prove if is_valid(wanted) {
    every band in wanted.reject { is_clear(band, wanted.keep) }
  }

  prove if is_valid(wanted) {
    every band in sorted {
      is_clear(band, wanted.keep) and any given in wanted.reject { given == band }
    }
  }

  prove if is_valid(wanted) {
    every i in 1..sorted.size { sorted[i - 1].from <= sorted[i].from }
  }

  var found = List<Band>()
  for index, band in sorted {
    invariant found.is_empty() == (index == 0)
    invariant if is_valid(wanted) and index > 0 {
      found[found.size - 1].from <= sorted[index - 1].from
    }

    invariant if is_valid(wanted) {
      every i in 0..index { is_covered(sorted[i], found) }
    }

    invariant if is_valid(wanted) {
      every group in found {
        is_clear(group, wanted.keep) and has_ends_of(group, wanted.reject)
      }
    }

    if found.last() is some(last) and not is_parted(last, band, wanted.keep) {
      found[found.size - 1] = Band { from: last.from, to: max(last.to, band.to) }
    } else {
      found.push(band)
    }
  }

  found
}

// Says whether a keep band lies above `lower` and below `upper`.
fn is_parted(lower: Band, upper: Band, keep: [Band]) -> Bool {
  keep.any(kept => lower.to < kept.from and kept.to < upper.from)
}

// Returns what's asked of a group's block, if it could have all of the ripple.
pub fn alone(wanted: Requirements, group: Band) -> Requirements {
  Requirements { ..wanted, reject: [group] }
}

// Each reject band is in a group, which reaches no further than its bands do. There's a keep band
// between each group and the next, and none inside a group.
pub spec fn are_groups(found: [Band], reject: [Band], keep: [Band]) -> Bool {
  (every band in reject { is_covered(band, found) })
    and (every group in found { is_clear(group, keep) and has_ends_of(group, reject) })
    and every i in 1..found.size { has_between(found[i - 1], found[i], keep) }
}

spec fn is_covered(band: Band, found: [Band]) -> Bool {
  any group in found { group.from <= band.from and band.to <= group.to }
}

spec fn is_clear(band: Band, keep: [Band]) -> Bool {
  band.from < band.to and every kept in keep {
    kept.from < kept.to and (kept.to < band.from or band.to < kept.from)
  }
}

spec fn has_ends_of(group: Band, reject: [Band]) -> Bool {
  (any band in reject { band.from == group.from }) and any band in reject { band.to == group.to }
}

spec fn has_between(lower: Band, upper: Band, keep: [Band]) -> Bool {
  any kept in keep { lower.to < kept.from and kept.to < upper.from }
}
