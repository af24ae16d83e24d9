// Reads network addresses, prefixes, ranges, host names and ports, and refuses the loose spellings
// that different programs read differently.

pub module

must not panic

import ./src/problem

pub type Problem = problem.Problem
