// Fits a request such as "capture after this happens three times" onto a trace unit's few
// comparators, counters and states.

pub module

import ./src/bus
import ./src/invalid
import ./src/pattern
import ./src/request
import ./src/settings

pub type Access = bus.Access
pub type Kind = bus.Kind

pub type Pattern = pattern.Pattern
pub type Step = request.Step
pub type Request = request.Request
pub type Invalid = invalid.Invalid

pub type Settings = settings.Settings
pub type Write = settings.Write
pub type BadWrite = settings.BadWrite
