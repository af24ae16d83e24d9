// Lemmas about a name's labels.
part of host_name

import ../ipv4

proof fn dots_separate_labels(name: [u8]) {
  claim name.parts('.').size == name.count_occurrences(".") + 1
  decreases name.size

  if name.find('.') is some(at) {
    prove appears_at(name, ".", at)
    prove name.find_bytes(".") == some(at)
    dots_separate_labels(name[at + 1..])
  }
}

proof fn last_label_ends_name(name: [u8]) {
  require is_valid_name(name)

  claim without_final_dot(name) == name

  if name.strip_suffix(".") is some(front) {
    prove name == front + "." + []
    parts_join(front, '.', [])
    prove name.parts('.')[name.parts('.').size - 1].size == 0
  }
}

proof fn labels_in_lower_case(name: [u8]) {
  claim name.lower_ascii().parts('.').size == name.parts('.').size
  claim every i, label in name.parts('.') {
    name.lower_ascii().parts('.')[i] == label.lower_ascii()
  }

  decreases name.size

  at = name.find_or_end('.')
  prove name.lower_ascii().find_or_end('.') == at
  prove name.lower_ascii()[..at] == name[..at].lower_ascii()
  if at < name.size {
    prove name.lower_ascii()[at + 1..] == name[at + 1..].lower_ascii()
    labels_in_lower_case(name[at + 1..])
  }
}

proof fn label_case_is_ignored(label: [u8]) {
  claim has_letter(label.lower_ascii()) == has_letter(label)
  claim is_number_label(label.lower_ascii()) == is_number_label(label)
  claim is_valid_label(label.lower_ascii()) == is_valid_label(label)
}

proof fn case_is_ignored(name: [u8]) {
  claim is_valid_name(name.lower_ascii()) == is_valid_name(name)

  labels_in_lower_case(name)
  label_case_is_ignored(name)
  lower = name.lower_ascii().parts('.')
  prove every i, label in name.parts('.') {
    is_number_label(lower[i]) == is_number_label(label)
      and is_valid_label(lower[i]) == is_valid_label(label)
  } by {
    label_case_is_ignored(label)
  }

  prove is_meant_as_number(name.lower_ascii()) == is_meant_as_number(name)
}

proof fn digits_make_number_labels(text: [u8]) {
  require every c in text { c is '0'..='9' | '.' }

  claim every label in text.parts('.') { label.size == 0 or is_number_label(label) }
  decreases text.size

  at = text.find_or_end('.')
  prove at == 0 or text[..at][0] is '0'..='9'
  if at < text.size { digits_make_number_labels(text[at + 1..]) }
}

proof fn dotted_digits_start_no_name(text: [u8], front: [u8], last: [u8]) {
  require text == front + "." + last, not last.has('.')

  claim if is_dotted_digits(front) { not is_valid_name(without_final_dot(text)) }

  if is_dotted_digits(front) and last.size > 0 {
    prove without_final_dot(text) == text
    parts_join(front, '.', last)
    dots_separate_labels(front)
    digits_make_number_labels(front)
    prove every i, label in front.parts('.') { text.parts('.')[i] == label }
  }
}

pub proof fn name_shape(name: HostName, text: [u8]) {
  require name.is_written_as(text)

  claim is_valid_name(without_final_dot(text))
  claim every c in text { c is 'a'..='z' | 'A'..='Z' | '0'..='9' | '-' | '_' | '.' }

  case_is_ignored(without_final_dot(text))
}

// Any text that ends in an IPv4 address is numeric.
pub proof fn dotted_is_numeric(text: [u8], number: u32) {
  require text.ends_with(ipv4.dotted(number))

  claim is_meant_as_number(without_final_dot(text))

  last = decimal(number % 256)
  front = text[..text.size - last.size - 1]
  prove text == front + "." + last
  prove without_final_dot(text) == text
  parts_join(front, '.', last)
}
