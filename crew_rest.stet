// Keeps track of a crew's protected rest, and of the calls that dispatchers place to them.

pub module

must be proved
must only panic explicitly

import ./rest

pub type Minute = rest.Minute
pub type Rest = rest.Rest
