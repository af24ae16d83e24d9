// Lemmas about a name's labels.
part of host_name

import ../ipv4

proof fn labels_in_lower_case(name: [u8]) {
  claim name.lower_ascii().parts('.').size == name.parts('.').size
  claim every i, label in name.parts('.') {
    name.lower_ascii().parts('.')[i] == label.lower_ascii()
  }

  decreases name.size

  at = name.find_or_end('.')
  prove name.lower_ascii().find_or_end('.') == at
  if at < name.size { labels_in_lower_case(name[at + 1..]) }
}

proof fn case_is_ignored(name: [u8]) {
  claim is_valid_name(name.lower_ascii()) == is_valid_name(name)

  labels_in_lower_case(name)
  lower = name.lower_ascii().parts('.')
  prove every i, label in name.parts('.') {
    is_number_label(lower[i]) == is_number_label(label)
      and is_valid_label(lower[i]) == is_valid_label(label)
  }
}

proof fn digits_make_number_labels(text: [u8]) {
  require every c in text { c is '0'..='9' | '.' }

  claim every label in text.parts('.') { label.size == 0 or is_number_label(label) }
  decreases text.size

  at = text.find_or_end('.')
  if at < text.size { digits_make_number_labels(text[at + 1..]) }
}

proof fn dotted_digits_start_no_name(text: [u8], front: [u8], last: [u8]) {
  require text == front + "." + last, not last.has('.')

  claim if is_dotted_digits(front) { not is_valid_name(without_final_dot(text)) }

  if is_dotted_digits(front) and last.size > 0 { digits_make_number_labels(front) }
}

pub proof fn name_shape(name: HostName, text: [u8]) {
  require name.is_written_as(text)

  claim is_valid_name(without_final_dot(text))
  claim every c in text { c is 'a'..='z' | 'A'..='Z' | '0'..='9' | '-' | '_' | '.' }

  case_is_ignored(without_final_dot(text))
}

// Any text that ends in an IPv4 address is numeric.
pub proof fn dotted_is_numeric(text: [u8], number: u32) {
  require text.ends_with(ipv4.dotted(number))

  claim is_meant_as_number(without_final_dot(text))
}
