// Fits a request such as "capture after this happens three times" onto a trace unit's few
// comparators, counters and states.

pub module

import ./src/bus
import ./src/compiler
import ./src/invalid
import ./src/pattern
import ./src/refusal
import ./src/request
import ./src/settings
import ./src/unit

pub type Access = bus.Access
pub type Kind = bus.Kind

pub type Pattern = pattern.Pattern
pub type Step = request.Step
pub type Request = request.Request
pub type Invalid = invalid.Invalid

pub type Settings = settings.Settings
pub type Write = settings.Write
pub type BadWrite = settings.BadWrite
pub type Refusal = refusal.Refusal

pub type Unit = unit.Unit
pub type Capture = unit.Capture
pub type Positions = unit.Positions

// Returns settings that fire on exactly the access that `request.evaluate` finds, in any activity.
pub fn compile(request: Request) -> Settings fails Refusal {
  claim if succeeds {
    every activity: List<Access> { result.evaluate(activity) == request.evaluate(activity) }
  }

  // The compiler's own claims say when it refuses, and for what.
  claim same as compiler.compile

  compiler.compile(request)
}
