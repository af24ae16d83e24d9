// Reads network addresses, prefixes, ranges, host names and ports, and refuses the loose spellings
// that different programs read differently.

pub module

part src/notation  // It has `Notation` and `parse`.

// What a caller's release needs
//
// A caller's release proves this package's guards and loops again, without its claims. An edit that
// breaks one of these rules still passes `stet prove` here, and only test/releases.py and
// slow/all_releases.py notice.
// - State a fact that a guard needs with `where` or `require`, or else test it in the code.
// - State a fact that takes a lemma with `claim` or `proved require`. As a `where` or a `require`,
//   it would be a guard that a caller's `must not panic` can't prove.
// - Write a loop's `decreases` in plain numbers, since a caller's `must terminate` can't use a spec
//   function.
// - Don't let a type's claim reach a function that has a `proved require`. Every release checks
//   that claim, but only confirms the `proved require` if the program calls that function.
//
// A caller that saves these types also keeps a copy of all the code that their `read` and `text`
// reach. If a function there is moved or renamed, the plain `stet accept` before its next release
// records that. But any other edit to that code, even adding `pub`, or moving a type to another
// module, can stop the caller from building until its author has vouched for the change. Comments
// and claims don't count. No test here notices any of this.
must not panic

import ./src/address
import ./src/address_set
import ./src/endpoint
import ./src/host_name
import ./src/list
import ./src/network
import ./src/problem
import ./src/proofs/forms { has_network_marks, has_port_marks, has_range_marks }
import ./src/range
import ./src/stars

pub type BitCount = address.BitCount

pub type Address = address.Address
pub type AddressSet = address_set.AddressSet
pub type BadLine = list.BadLine
pub type BadList = list.BadList
pub type Endpoint = endpoint.Endpoint
pub type Family = address.Family
pub type Host = endpoint.Host
pub type HostName = host_name.HostName
pub type Interface = network.Interface
pub type Network = network.Network
pub type Problem = problem.Problem
pub type Range = range.Range

// Reads a port by itself, such as 8080.
pub fn parse_port(text: Str) -> u16 fails Problem {
  claim terminates
  claim if succeeds { text == decimal(result) }
  claim every port: u16 {
    if text == decimal(port) { succeeds and result == port }
  }

  endpoint.read_port(text)
}
