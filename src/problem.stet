// Why a text was refused. No message repeats the text, so all of them are safe to log.
pub table Problem       | message: Str {
  leading_zero          | "a number has a leading zero, which some programs read as octal"
  bad_ipv4              | "an IPv4 address is four numbers from 0 to 255, with dots between them"
  bad_ipv6              | "an IPv6 address is eight groups of 1 to 4 hex digits, and one :: may stand for some"
  zone                  | "an address can't have a %zone, which only means something on one machine"
  missing_prefix        | "a network needs a / and a prefix length or a mask"
  bad_prefix_length     | "a prefix length is a number from 0 to 32 for IPv4, or to 128 for IPv6"
  bad_mask              | "a mask is written as an address"
  mask_with_gap         | "a mask has to be all ones and then all zeros"
  mixed_families        | "IPv4 and IPv6 can't be mixed in one network or range"
  host_bits_set         | "the address has bits set after its prefix, so it may mean one machine or all"
  bad_range             | "a range is two whole addresses with a hyphen between them"
  reversed_range        | "a range's first address can't be after its last"
  bad_host_name         | "a host name is ASCII letters, digits, - and _, in labels with dots between them"
  long_host_name        | "a host name has at most 253 characters, and at most 63 in a label"
  numeric_host_name     | "a host name can't look like a numeric address"
  bad_brackets          | "brackets go around a whole IPv6 address, and nothing else"
  missing_brackets      | "an IPv6 address needs brackets to keep it apart from a port"
  missing_port          | "an endpoint needs a colon and a port"
  bad_port              | "a port is a number from 0 to 65535"
  name_or_port_in_list  | "a list takes no host names or ports"
  whole_mapped_block    | "the whole block of mapped addresses may or may not mean all of IPv4"
  stray_carriage_return | "a line ends with LF or CRLF, and can't have any other CR"
  stray_line_end        | "only LF or CRLF ends a line, and not a form feed, a vertical tab or a Unicode line end"
  partly_mapped_range   | "a range is partly in the block of mapped addresses, so split the range at that block's edge"
  detached_exclusion    | "a ! needs its entry to follow directly, with no space or tab between them"
  blank_in_entry        | "a line has one entry, with no space or tab inside it, and a comment begins with #"
  url                   | "URLs aren't read, so give just the host or the address"
}

pub Problem is Shown {
  fn text(self) -> Text { @message }
}
