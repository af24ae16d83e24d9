part proofs/endpoint

import ./address { Address, address_shape }
import ./digits
import ./host_name { HostName }
import ./problem { Problem }

// One machine, by its address or by its name.
pub type Host = address(Address) | name(HostName)

pub spec fn Host.is_written_as(self, text: [u8]) -> Bool {
  @is_written_in_endpoint_as(text) or (self is :address(address) and address.is_written_as(text))
}

// In an endpoint, an IPv6 address has to have its brackets.
pub spec fn Host.is_written_in_endpoint_as(self, text: [u8]) -> Bool {
  match self {
    :name(name) => name.is_written_as(text)
    :address(address) if address.family() == :v4 => address.is_written_as(text)
    :address(address) => text.size >= 2
      and text[0] == '['
      and text[text.size - 1] == ']'
      and address.is_written_as(text[1..text.size - 1])
  }
}

// Reads an address or a name. An IPv6 address may be in brackets.
pub fn Host.parse(text: Str) -> Host fails Problem {
  claim terminates
  claim if succeeds { result.is_written_as(text) }
  claim every host: Host {
    if host.is_written_as(text) { succeeds and result == host }
  } by {
    if host.is_written_as(text) { host_shape(host, text) }
  }

  claim if succeeds and result is :name(name) { HostName.parse(text) == name }

  if is_url(text) { fail :url }
  if text.strip_prefix("[") is some(rest) {
    inside = rest.strip_suffix("]") else fail :bad_brackets
    if not inside.has(':') { fail :bad_brackets }
    return :address(Address.parse(inside))
  }

  // The form is chosen before it's read, so a bad address doesn't get a second try as a name.
  if text.has(':') or host_name.looks_numeric(text) {
    :address(Address.parse(text))
  } else {
    :name(HostName.parse(text))
  }
}

// Whether the first colon is followed by two slashes.
pub fn is_url(text: [u8]) -> Bool {
  claim if result { text.contains("//") }

  text.cut(':').1 is some(rest) and rest.starts_with("//")
}

pub Host is Shown, FromText {
  misfit = "must be an IP address or a host name"

  fn text(self) -> Text {
    claim @is_written_as(result)
    claim if self is :address(address) { result == address.text() }
    claim if self is :name(name) { result == name.text() }

    match self {
      :address(address) => address.text()
      :name(name) => name.text()
    }
  }

  fn read(text: Str) -> Host? {
    claim if Host.parse(text) returns host { result == some(host) } else { result is none }

    Host.parse(text) catch _ { none }
  }
}

// A host and a port, such as example.com:443 or [2001:db8::1]:443.
pub data Endpoint { host: Host, port: u16 }

pub spec fn Endpoint.is_written_as(self, text: [u8], default_port: u16?) -> Bool {
  (text.strip_suffix(":" + decimal(@port)) is some(host) and @host.is_written_in_endpoint_as(host))
    or (default_port == @port and @host.is_written_in_endpoint_as(text))
}

// The text may leave out the port only if there's a `default_port`. An IPv6 address always needs
// its brackets, since ::1:80 could be a whole address, or ::1 and a port.
pub fn Endpoint.parse(text: Str, default_port: u16? = none) -> Endpoint fails Problem {
  claim terminates
  claim if succeeds { result.is_written_as(text, default_port) }
  claim every endpoint: Endpoint {
    if endpoint.is_written_as(text, default_port) { succeeds and result == endpoint }
  }

  // This checks `is_written_as` independently: the default never replaces a port that's written, or
  // goes with an IPv6 address that has no brackets.
  claim if succeeds {
    text.ends_with(":" + decimal(result.port))
      or ((text.ends_with("]") or not text.has(':')) and default_port == result.port)
  }

  if is_url(text) { fail :url }
  (host_text, port_text) = split_off_port(text)
  prove every endpoint: Endpoint {
    if endpoint.is_written_as(text, default_port) {
      endpoint.host.is_written_as(host_text)
        and if port_text is some(written) {
          written == decimal(endpoint.port)
        } else {
          default_port == endpoint.port
        }
    }
  } by {
    endpoint_splits(endpoint, text, default_port, host_text, port_text)
  }

  host = Host.parse(host_text)
  proof host_shape(host, host_text)
  port = if port_text is some(written) {
    read_port(written)
  } else {
    default_port else fail :missing_port
  }

  Endpoint { host, port }
}

fn split_off_port(text: Str) -> (Str, Str?) fails Problem {
  claim if succeeds { is_split(text, result.0, result.1) }
  claim succeeds == (text.starts_with("[") or text.count_of(':') <= 1)

  proof occurrences_of_colon(text)
  if text.starts_with("[") {
    return if text.ends_with("]") { (text, none) } else { text.cut_last(':') }
  }

  if text.count(":") > 1 { fail :missing_brackets }
  text.cut(':')
}

pub fn read_port(text: Str) -> u16 fails Problem {
  claim if succeeds { text == decimal(result) }
  claim every port: u16 {
    if text == decimal(port) { succeeds and result == port }
  }

  digits.read(text, 65535, :bad_port)
}

pub Endpoint is Shown, FromText {
  misfit = "must be a host and a port, such as example.com:443"

  fn text(self) -> Text {
    claim @is_written_as(result, default_port: none)
    claim result == @host.text() + ":" + decimal(@port)
      or result == "[" + @host.text() + "]:" + decimal(@port)

    if @host is :address(address) and address.family() == :v6 {
      "[{@host}]:{@port}"
    } else {
      "{@host}:{@port}"
    }
  }

  fn read(text: Str) -> Endpoint? {
    claim if Endpoint.parse(text) returns endpoint {
      result == some(endpoint)
    } else {
      result is none
    }

    Endpoint.parse(text) catch _ { none }
  }
}
