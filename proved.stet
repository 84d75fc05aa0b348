// Stet looks for this file at the top of a package. Without it, a user's `stet prove deps` would
// leave out the rules of a whole list.

import ./proofs/rules
