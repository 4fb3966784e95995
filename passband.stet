// Designs Butterworth and Chebyshev filters from the frequencies to keep and reject, and applies
// them to whole recordings.

pub module

must only panic explicitly

import ./src/mapping
import ./src/requirements

pub type Band = requirements.Band
pub type Requirements = requirements.Requirements
pub type DesignError = requirements.DesignError
pub type Overlap = requirements.Overlap
pub type Shape = mapping.Shape
