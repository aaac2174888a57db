// Exact arithmetic in units that don't go by tens, such as pounds, shillings and pence.
//
// Define a Ladder of units, and make Amounts on it. An amount's places are packed into words, with
// biases that make ordinary addition carry across all of them together (packing/word.stet).

pub module

part ladder

import ./packing/word { Base, Layout }
