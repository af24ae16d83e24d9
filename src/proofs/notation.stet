// Shows that each form has the punctuation that `parse` looks for, and that no other form does.
part of notation

spec fn has_network_marks(text: [u8]) -> Bool { text.has('/') or stars.has_pattern_marks(text) }

spec fn has_port_marks(text: [u8]) -> Bool {
  if text.starts_with("[") { text.contains("]:") } else { text.count_of(':') == 1 }
}

spec fn has_range_marks(text: [u8]) -> Bool {
  text.has('-')
    and (text.has(':') or host_name.is_meant_as_number(host_name.without_final_dot(text)))
}

proof fn punctuation_shows_form(notation: Notation, text: [u8]) {
  require notation.is_written_as(text)

  claim not text.contains("//")
  claim has_network_marks(text) == (notation is :network(_))
  claim has_network_marks(text) or has_port_marks(text) == (notation is :endpoint(_))
  claim has_network_marks(text)
    or has_port_marks(text)
    or has_range_marks(text) == (notation is :range(_))

  match notation {
    :address(value) => endpoint.host_shape(:address(value), text)
    :network(value) => network.network_shape(value, text)
    :range(value) => range_punctuation(value, text)
    :name(value) => endpoint.host_shape(:name(value), text)
    :endpoint(value) => endpoint_punctuation(value, text)
  }
}

proof fn range_punctuation(value: Range, text: [u8]) {
  require value.is_written_as(text)

  claim not text.has('/') and not text.has('*')
  claim not has_port_marks(text) and has_range_marks(text)

  (before, after) = text.cut('-')
  end = after else return
  address.address_shape(value.first, before)
  address.address_shape(value.last, end)
  if value.last.family() == :v4 {
    host_name.dotted_is_numeric(text, u32(value.last.number.low))
  }
}

proof fn endpoint_punctuation(value: Endpoint, text: [u8]) {
  require value.is_written_as(text, default_port: none)

  claim not text.has('/') and not text.has('*') and has_port_marks(text)

  host = text.strip_suffix(":" + decimal(value.port)) else return
  endpoint.host_shape(value.host, host)
  prove if text.starts_with("[") { appears_at(text, "]:", host.size - 1) }
}
