// Reads network addresses, prefixes, ranges, host names and ports, and refuses the loose spellings
// that different programs read differently.

pub module

must not panic

import ./src/address
import ./src/endpoint
import ./src/host_name
import ./src/network
import ./src/problem
import ./src/range

pub type BitCount = address.BitCount

pub type Address = address.Address
pub type Endpoint = endpoint.Endpoint
pub type Family = address.Family
pub type Host = endpoint.Host
pub type HostName = host_name.HostName
pub type Interface = network.Interface
pub type Network = network.Network
pub type Problem = problem.Problem
pub type Range = range.Range

// Reads a port by itself, such as 8080.
pub fn parse_port(text: Str) -> u16 fails Problem { endpoint.read_port(text) }
