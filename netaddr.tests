import json { Json }
import ./src/helpers { texts_of }

// Telling the forms apart

test "each form is told apart" {
  expect parse(each("192.0.2.1", "2001:db8::1", "[::1]", "::1:80", "::ffff:1.2.3.4")) is :address(_)
  expect parse(each("10.0.0.0/8", "10.0.0.0/255.0.0.0", "2001:db8::/32")) is :network(_)
  expect parse(each("10.0.0.1-10.0.0.9", "a::-b::", "::1.2.3.4-::1.2.3.5")) is :range(_)
  expect parse(each("localhost", "a-b", "dead.beef", "10-0-0-1.example.com")) is :name(_)
  expect parse(each("my-db:5432", "10.0.0.1:80", "[::1]:80")) is :endpoint(_)
}

test "a text that's close to an address gets its form from its punctuation and its labels" {
  expect parse("fe80:1") is :endpoint(_)
  expect parse(each("010.0.0.1.example.com", "192.168.1OO.lO")) is :name(_)
  expect parse(each("www.m.58.cc", "my-host:80:80")) fails :bad_ipv4
}

test "outside a set, a mapped address stays IPv6" {
  expect Endpoint.parse("[::FFFF:a00:1]:80").text() == "[::ffff:10.0.0.1]:80"
  expect "{Range.parse("::fffe:ffff:ffff-::ffff:0.0.0.1").prefixes()}"
    == "[::fffe:ffff:ffff/128, ::ffff:0.0.0.0/127]"

  network = Network.parse("::ffff:10.0.0.0/104")
  expect network.contains(Address.parse("::ffff:10.0.0.1"))
  expect not network.contains(Address.parse("10.0.0.1"))
}

test "a port by itself" {
  expect parse_port("8080") == 8080
  expect parse_port("65536") fails :bad_port
}

// Reading back what's printed

const pieces = [
  "0", "1", "01", "a", "F", "0x", ".", ":", "::", "-", "/", "[", "]", "1.2.3.4", "0.0.0.0",
]

// Also checks that parse and the type's own parser agree.
fn reads_back_if_accepted(text: Str) -> Bool {
  value = parse(text) catch _ { return true }
  parse(value.text()) == value and match value {
    :address(found) => Host.parse(text) == :address(found)
    :network(found) => Network.parse(text) == found
    :range(found) => Range.parse(text) == found
    :name(found) => HostName.parse(text) == found
    :endpoint(found) => Endpoint.parse(text) == found
  }
}

test "whatever is accepted prints a text that reads back" {
  for text in texts_of(pieces) { expect reads_back_if_accepted(text) }
}

test "any text is refused or reads back" (text: Text) { expect reads_back_if_accepted(text) }

// Refusing loose spellings, wherever an address can be

// Each has a _ where a dotted address goes.
const places = [
  "_", "_:80", "_/32", "0.0.0.0/_", "_-255.0.0.0", "0.0.0.0-_", "_-_", "::_", "[::_]:80", "::_/128",
]

test "a leading zero is refused wherever a dotted address can be" {
  place = each(places)
  expect parse(place.replace("_", "192.0.0.0")) succeeds
  expect parse(
    place.replace("_", each("0192.0.0.0", "192.00.0.0", "192.0.0.00"))
  ) fails :leading_zero
}

test "the loose spellings that inet_aton takes are refused everywhere" {
  spelling = each("192.0", "192.0.0", "3221225472", "0xc0000000", "0xc0.0.0.0", "192.0.0.0 x")
  expect parse(each(places).replace("_", spelling)) fails _
}

test "a sample address that was never filled in isn't a name" {
  expect parse(each("192.168.xxx.xxx", "10.xx.xx.xx:80", "x.168.1.x")) fails :bad_ipv4
}

type Letter = u8 where 'a' <= it <= 'z'
data Placeholder { letter: Letter, size: Int } where 1 <= size <= 3

test "an address with placeholders for some of its parts is refused wherever it stands" (
  bytes: [u8; 4],
  placeholders: [Placeholder; 4],
) {
  // Each bit of `hidden` stands for a part, and at least one part is left as a number.
  for hidden in 1..15 {
    var parts = List<Text>()
    for i, placeholder in placeholders {
      is_hidden = ((hidden >> i) & 1) == 1
      letters = "{Char(placeholder.letter)}".repeat(placeholder.size)
      parts.push(if is_hidden { letters } else { "{bytes[i]}" })
    }

    sample = parts.join(".")
    for spelling in [sample, sample.upper_ascii(), sample + "."] {
      expect HostName.parse(spelling) fails _
      for place in places { expect parse(place.replace("_", spelling)) fails _ }
    }
  }
}

// Reasons for a refusal

test "a refusal says what's wrong with the form that was meant" {
  expect parse("10.0.0.256") fails :bad_ipv4
  expect parse("1::2::3") fails :bad_ipv6
  expect parse("10.0.0.1/8") fails :host_bits_set
  expect parse("10.0.0.0/255.0.255.0") fails :mask_with_gap
  expect parse("10.0.0.1-9") fails :bad_range
  expect parse("example.com:99999") fails :bad_port
  expect parse("[::1") fails :bad_brackets
  expect parse(each("", "exa mple.com")) fails :bad_host_name
  expect "{Problem.bad_port}" == "a port is a number from 0 to 65535"
}

test "a URL is told that URLs aren't read" {
  text = each("http://example.com", "HTTPS://10.0.0.1:443/a")
  expect parse(text) fails :url
  expect Host.parse(text) fails :url
  expect Endpoint.parse(text) fails :url
  expect Endpoint.parse(text, default_port: 80) fails :url
  expect parse("2001:db8:://32") fails :bad_prefix_length
}

test "a text is told about URLs just when its first colon is followed by two slashes" {
  for text in texts_of(["a", "1.2.3.4", "*.*.*.*", ":", "/", "//", "://", "[", "]", "-"]) {
    is_url = text.find(':') is some(at) and text.bytes[at..].starts_with("://")
    expect (parse(text) fails :url) == is_url
    expect (Host.parse(text) fails :url) == is_url
    expect (Endpoint.parse(text) fails :url) == is_url
    expect (Endpoint.parse(text, default_port: 80) fails :url) == is_url

    // The other types keep their own reasons.
    expect Address.parse(text) never fails :url
    expect Network.parse(text) never fails :url
    expect Interface.parse(text) never fails :url
    expect Range.parse(text) never fails :url
    expect HostName.parse(text) never fails :url
  }
}

// Stars

test "a text with stars is worked out to be a network" {
  text = each("192.168.1.*", "172.16.*.*", "10.*.*.*", "10.0.0.*", "0.*.*.*", "*.*.*.*")
  expect parse(text) == :network(Network.parse(text))
}

fn answer_to(text: Str) -> Text {
  parse(text).text() catch problem { "refused: {problem}" }
}

test "stars get the same answer as the address and the mask that they're short for" {
  for dotted in texts_of(["*.", "0.", "10.", "255.", "256.", "01."]) {
    if dotted.count(".") < 4 or not dotted.has('*') { continue }
    text = dotted.trim_suffix(".")
    mask = text.split('.').map(part => if part == "*" { "0" } else { "255" }).join(".")
    expect answer_to(text) == answer_to("{text.replace("*", "0")}/{mask}")
  }
}

test "a star anywhere else is refused, by itself and in a list" {
  text = each(
    "*",
    "10.*",
    "10.0.*",
    "10.0.0.0.*",
    "10.0.0.1*",
    "10.0.0.**",
    "10.0.0.*.",
    "10.*.0.*",
    "10.0.0.*/24",
    "10.0.0.0/255.255.255.*",
    "10.0.0.*:80",
    "[10.0.0.*]",
    "10.0.0.*-10.0.1.*",
    "::ffff:10.0.0.*",
    "2001:db8::*",
  )

  expect parse(text) fails _
  expect Network.parse(text) fails _
  expect AddressSet.parse(each("", "!") + text) fails _
}

test "only a network may have stars" {
  text = each("192.168.1.*", "*.*.*.*")
  expect Address.parse(text) fails :bad_ipv4
  expect Interface.parse(text) fails :bad_ipv4
  expect Range.parse(text) fails :bad_ipv4
  expect Host.parse(text) fails _
  expect HostName.parse(text) fails :bad_host_name
  expect Endpoint.parse(text, default_port: 80) fails _
}

test "a bad text with a star is refused as the form that it resembles" {
  expect parse(each("10.256.*.*", "*.256.*.*", "10.*")) fails :bad_ipv4
  expect parse(
    each("*.example.com", "*.163.com", "*.*.example.com", "*.my-db.example.*", "*", "*.*", "*.*.*.")
  ) fails :bad_host_name
}

// JSON fields

data Settings is Json { listen: Endpoint, allow: List<Notation>, office: Network }

test "a configuration file's fields are read as strictly, and written canonically" {
  settings =
    json.decode<Settings>(`{"listen":"[0::0]:80","allow":["A.com"],"office":"10.0.0.0/255.0.0.0"}`)
  expect json.encode(settings) == `{"listen":"[::]:80","allow":["a.com"],"office":"10.0.0.0/8"}`
  expect json.decode<Settings>(
    `{"listen":"[::]:80","allow":["010.0.0.1"],"office":"10.0.0.0/8"}`
  ) fails _
}

test "a JSON field may have stars, and is written without them" {
  settings =
    json.decode<Settings>(`{"listen":"a:80","allow":["192.168.1.*"],"office":"192.168.1.*"}`)
  expect settings.allow == [:network(settings.office)]
  expect json.encode(settings)
    == `{"listen":"a:80","allow":["192.168.1.0/24"],"office":"192.168.1.0/24"}`
}

data Machine is Json {
  address: Address,
  interface: Interface,
  range: Range,
  name: HostName,
  host: Host,
}

test "the other types can be JSON fields too" {
  text = `{"address":"::FFFF:a00:1","interface":"10.0.0.1/255.0.0.0","range":"::01-::0A",`
    + `"name":"A.com.","host":"[0::1]"}`

  expect json.encode(json.decode<Machine>(text))
    == `{"address":"::ffff:10.0.0.1","interface":"10.0.0.1/8","range":"::1-::a",`
      + `"name":"a.com","host":"::1"}`
  expect json.decode<Machine>(text.replace("::01-::0A", "::2-::1")) fails _
  expect json.decode<Machine>(text.replace("A.com.", "10.0.0.1")) fails _
}
