// Designs Butterworth and Chebyshev filters from the frequencies to keep and reject, and applies
// them to whole recordings.

pub module

must only panic explicitly

import ./src/mapping
import ./src/requirements
import ./src/section

pub type Band = requirements.Band
pub type Requirements = requirements.Requirements
pub type Family = requirements.Family
pub type Order = requirements.Order
pub type DesignError = requirements.DesignError
pub type Overlap = requirements.Overlap
pub type OrderTooHigh = requirements.OrderTooHigh
pub type Shape = mapping.Shape
pub type Section = section.Section
