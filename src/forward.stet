// Runs samples through the sections, from the first to the last. Zero delay is two such passes.

import ./running { Running }
import ./section { Section }

// How many samples go by between looks for a section that has faded out.
const fade_interval = 64

pub fn filtered(sections: [Section], recording: [F64]) -> List<F64> {
  claim result.size == recording.size

  var samples = copy recording
  run(sections, edit samples)
  samples
}

// Filters the samples in place, as if the first had always been there. Starting from silence would
// make a sensor's offset ring like a step.
pub fn run(sections: [Section], edit samples: [F64]) {
  var level = samples.first() else return
  var links = List<Running>()
  for section in sections {
    links.push(Running.settled_on(section, level))
    level *= section.steady_gain()
  }

  for index, edit sample in samples { sample = step(edit links, index, sample) }
}

// Passes one sample through all of the sections.
pub fn step(edit links: [Running], index: Size, sample: F64) -> F64 {
  var value = sample
  for edit link in links { value = link.step(value) }
  if index % fade_interval == 0 {
    for edit link in links { link.stop_if_faded() }
  }

  value
}
