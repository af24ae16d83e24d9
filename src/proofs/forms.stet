// Shows that each form has the punctuation that the parsers look for, and that no other form does.
import ../address
import ../endpoint { Endpoint, Host }
import ../host_name
import ../range { Range }
import ../stars

pub spec fn has_network_marks(text: [u8]) -> Bool { text.has('/') or stars.has_pattern_marks(text) }

pub spec fn has_port_marks(text: [u8]) -> Bool {
  if text.starts_with("[") { text.contains("]:") } else { text.count_of(':') == 1 }
}

pub spec fn has_range_marks(text: [u8]) -> Bool {
  text.has('-')
    and (text.has(':') or host_name.is_meant_as_number(host_name.without_final_dot(text)))
}

pub proof fn host_punctuation(value: Host, text: [u8]) {
  require value.is_written_as(text)

  claim not text.has('/') and not text.has('*')
  claim not has_port_marks(text) and not has_range_marks(text)

  endpoint.host_shape(value, text)
}

pub proof fn range_punctuation(value: Range, text: [u8]) {
  require value.is_written_as(text)

  claim not text.has('/') and not text.has('*')
  claim not has_port_marks(text) and has_range_marks(text)

  (before, after) = text.cut('-')
  end = after else return
  address.address_shape(value.first, before)
  address.address_shape(value.last, end)
  if value.last.family() == :v4 {
    host_name.dotted_is_numeric(text, u32(value.last.number.low))
  }
}

pub proof fn endpoint_punctuation(value: Endpoint, text: [u8]) {
  require value.is_written_as(text, default_port: none)

  claim not text.has('/') and not text.has('*') and has_port_marks(text)

  host = text.strip_suffix(":" + decimal(value.port)) else return
  endpoint.host_shape(value.host, host)
  prove if text.starts_with("[") { appears_at(text, "]:", host.size - 1) }
}
