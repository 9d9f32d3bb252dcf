// Compares two versions of a state machine by behavior, and works out where running cases can
// continue in the new one.

pub module

import ./machine

pub type Machine = machine.Machine
pub type Transition = machine.Transition
pub type Ambiguous = machine.Ambiguous
pub type Refusal = machine.Refusal
