// Lemmas that show that the punctuation tells a host's forms apart, and a host from its port.
part of endpoint

// The marks that each kind of host has and lacks.
pub proof fn host_shape(host: Host, text: [u8]) {
  require host.is_written_as(text)

  claim not text.has('/') and not text.has('*')
  claim match host {
    :name(_) => not text.has(':')
      and not text.has('[')
      and not host_name.is_meant_as_number(host_name.without_final_dot(text))
    :address(address) if address.family() == :v4 => not text.has(':')
      and not text.has('[')
      and not text.has('-')
      and host_name.is_meant_as_number(host_name.without_final_dot(text))
    :address(address) => text.count_of(':') >= 2
      and not text.has('-')
      and text.starts_with("[") == host.is_written_in_endpoint_as(text)
      and text.starts_with("[") != address.is_written_as(text)
      and if text.starts_with("[") {
        text[1..text.size - 1].has(':') and not text[..text.size - 1].has(']')
      } else {
        not text.has(']')
      }
  }

  match host {
    :name(name) => host_name.name_shape(name, text)
    :address(address) => if address.is_written_as(text) {
      address_shape(address, text)
      if address.family() == :v4 { host_name.dotted_is_numeric(text, u32(address.number.low)) }
    } else {
      address_shape(address, text[1..text.size - 1])
      prove text == "[" + text[1..text.size - 1] + "]"
    }
  }
}

// Where `split_off_port` cuts a text.
spec fn is_split(text: [u8], host: [u8], port: [u8]?) -> Bool {
  (text.starts_with("[") or not host.has(':'))
    and if port is some(digits) {
      text == host + ":" + digits
        and not digits.has(':')
        and not (text.starts_with("[") and text.ends_with("]"))
    } else {
      text == host and (not text.has(':') or text.ends_with("]"))
    }
}

pub proof fn occurrences_of_colon(text: [u8]) {
  claim text.count_occurrences(":") == text.count_of(':')
  decreases text.size

  if text.find(':') is some(at) { occurrences_of_colon(text[at + 1..]) }
}

// A valid endpoint is cut between its host and its port.
proof fn endpoint_splits(
  endpoint: Endpoint,
  text: [u8],
  default_port: u16?,
  host: [u8],
  port: [u8]?,
) {
  require endpoint.is_written_as(text, default_port), is_split(text, host, port)

  claim endpoint.host.is_written_as(host)
  claim if port is some(digits) {
    digits == decimal(endpoint.port)
  } else {
    default_port == endpoint.port
  }
}
