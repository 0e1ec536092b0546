// Sets the entry rates of the inlets along one conveyor, road or channel, to hold it just below
// congestion.

pub module

import ./pacing
import ./units

pub type Hundredths = units.Hundredths

pub type PerHour = units.PerHour

pub type Rate = units.Rate
pub type Percent = units.Percent
pub type Period = units.Period
pub type Releases = pacing.Releases
