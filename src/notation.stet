// Works out which form a text uses, and reads it as that form. This is a part, and not a module of
// its own, because moving `Notation` would stop callers that save one from building (see
// netaddr.stet).
part of netaddr

// What a text turned out to be.
pub type Notation =
  | address(Address)
  | network(Network)
  | range(Range)
  | name(HostName)
  | endpoint(Endpoint)

// Whether the text is one of the ways to write this value.
pub spec fn Notation.is_written_as(self, text: [u8]) -> Bool {
  match self {
    :address(value) => Host.address(value).is_written_as(text)
    :network(value) => value.is_written_as(text)
    :range(value) => value.is_written_as(text)
    :name(value) => value.is_written_as(text)
    :endpoint(value) => value.is_written_as(text, default_port: none)
  }
}

// Works out which form the text uses, and reads it. If only one form will do, call that type's own
// `parse`, such as `Network.parse`.
pub fn parse(text: Str) -> Notation fails Problem {
  claim terminates
  claim if succeeds { result.is_written_as(text) }
  claim every notation: Notation {
    if notation.is_written_as(text) { succeeds and result == notation }
  } by {
    if notation.is_written_as(text) { punctuation_shows_form(notation, text) }
  }

  if endpoint.is_url(text) { fail :url }

  // The punctuation alone picks the form, so a text that's wrong for it is never tried as another.
  if text.has('/') or stars.is_pattern(text) { return :network(Network.parse(text)) }
  if has_port(text) { return :endpoint(Endpoint.parse(text)) }
  if is_range(text) { return :range(Range.parse(text)) }
  match Host.parse(text) {
    :address(found) => :address(found)
    :name(found) => :name(found)
  }
}

// An IPv6 address has at least two colons.
fn has_port(text: Str) -> Bool {
  claim result == has_port_marks(text)

  proof endpoint.occurrences_of_colon(text)
  if text.starts_with("[") { text.contains("]:") } else { text.count(":") == 1 }
}

// Names have hyphens too.
fn is_range(text: Str) -> Bool {
  claim result == has_range_marks(text)

  text.has('-') and (text.has(':') or host_name.looks_numeric(text))
}

pub Notation is Shown, FromText {
  misfit = "must be an IP address, a network, a range, a host name or a host and a port"

  fn text(self) -> Text {
    claim @is_written_as(result)
    claim if self is :address(value) { result == value.text() }
    claim if self is :network(value) { result == value.text() }
    claim if self is :range(value) { result == value.text() }
    claim if self is :name(value) { result == value.text() }
    claim if self is :endpoint(value) { result == value.text() }

    match self {
      :address(value) => value.text()
      :network(value) => value.text()
      :range(value) => value.text()
      :name(value) => value.text()
      :endpoint(value) => value.text()
    }
  }

  fn read(text: Str) -> Notation? {
    claim if parse(text) returns notation { result == some(notation) } else { result is none }

    parse(text) catch _ { none }
  }
}

proof fn punctuation_shows_form(notation: Notation, text: [u8]) {
  require notation.is_written_as(text)

  claim not text.contains("//")
  claim has_network_marks(text) == (notation is :network(_))
  claim has_network_marks(text) or has_port_marks(text) == (notation is :endpoint(_))
  claim has_network_marks(text)
    or has_port_marks(text)
    or has_range_marks(text) == (notation is :range(_))

  match notation {
    :address(value) => forms.host_punctuation(:address(value), text)
    :network(value) => network.network_shape(value, text)
    :range(value) => forms.range_punctuation(value, text)
    :name(value) => forms.host_punctuation(:name(value), text)
    :endpoint(value) => forms.endpoint_punctuation(value, text)
  }
}
