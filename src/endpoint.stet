import ./address { Address }
import ./digits
import ./host_name { HostName }
import ./problem { Problem }

// One machine, by its address or by its name.
pub type Host = address(Address) | name(HostName)

// Reads an address or a name. An IPv6 address may be in brackets.
pub fn Host.parse(text: Str) -> Host fails Problem {
  claim if succeeds and result is :name(name) { HostName.parse(text) == name }

  if text.strip_prefix("[") is some(rest) {
    inside = rest.strip_suffix("]") else fail :bad_brackets
    if not inside.has(':') { fail :bad_brackets }
    return :address(Address.parse(inside))
  }

  // The form is chosen before it's read, so a bad address doesn't get a second try as a name.
  if text.has(':') or host_name.looks_numeric(text) {
    :address(Address.parse(text))
  } else {
    :name(HostName.parse(text))
  }
}

pub Host is Shown, FromText {
  misfit = "must be an IP address or a host name"

  fn text(self) -> Text {
    match self {
      :address(address) => address.text()
      :name(name) => name.text()
    }
  }

  fn read(text: Str) -> Host? {
    Host.parse(text) catch _ { none }
  }
}

// A host and a port, such as example.com:443 or [2001:db8::1]:443.
pub data Endpoint { host: Host, port: u16 }

// The text may leave out the port only if there's a `default_port`. An IPv6 address always needs
// its brackets, since ::1:80 could be a whole address, or ::1 and a port.
pub fn Endpoint.parse(text: Str, default_port: u16? = none) -> Endpoint fails Problem {
  claim if succeeds and result.host is :name(name) { HostName.parse(text.cut(':').0) == name }
  claim if succeeds {
    text.ends_with(":" + decimal(result.port))
      or ((text.ends_with("]") or not text.has(':')) and default_port == result.port)
  }

  (host_text, port_text) = split_off_port(text)
  host = Host.parse(host_text)
  port = if port_text is some(written) {
    read_port(written)
  } else {
    default_port else fail :missing_port
  }

  Endpoint { host, port }
}

fn split_off_port(text: Str) -> (Str, Str?) fails Problem {
  if text.starts_with("[") {
    return if text.ends_with("]") { (text, none) } else { text.cut_last(':') }
  }

  if text.count(":") > 1 { fail :missing_brackets }
  text.cut(':')
}

pub fn read_port(text: Str) -> u16 fails Problem {
  claim if succeeds { text == decimal(result) }
  claim every port: u16 {
    if text == decimal(port) { succeeds and result == port }
  }

  digits.read(text, 65535, :bad_port)
}

pub Endpoint is Shown, FromText {
  misfit = "must be a host and a port, such as example.com:443"

  fn text(self) -> Text {
    if @host is :address(address) and address.family() == :v6 {
      "[{@host}]:{@port}"
    } else {
      "{@host}:{@port}"
    }
  }

  fn read(text: Str) -> Endpoint? {
    Endpoint.parse(text) catch _ { none }
  }
}
