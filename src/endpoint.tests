test "a host is an address if it looks like one, and otherwise a name" {
  expect Host.parse(each("::1", "[::1]")) == :address(Address.parse("::1"))
  expect Host.parse("10.0.0.1") == :address(Address.parse("10.0.0.1"))
  expect Host.parse("Cafe") == :name(HostName.parse("cafe"))
  expect Host.parse("010.0.0.1") fails :leading_zero
  expect Host.parse(each("10.0.0.256", "10.0.0.1.", "10.0.0.x")) fails :bad_ipv4
  expect Host.parse("dead:beef") fails :bad_ipv6
}

test "an endpoint is printed in one way" {
  expect Endpoint.parse("[2001:DB8:0::1]:443").text() == "[2001:db8::1]:443"
  expect Endpoint.parse("Example.com.:0").text() == "example.com:0"
  expect Endpoint.parse("10.0.0.1:65535").text() == "10.0.0.1:65535"
}

test "a port is plain decimal, and fits in 16 bits" {
  host = each("example.com", "10.0.0.1", "[::1]")
  expect Endpoint.parse(
    "{host}:{each("", "65536", "4294967376", "+80", "-1", "80 ", "0x50", "http")}",
    80,
  ) fails :bad_port
  expect Endpoint.parse("{host}:080") fails :leading_zero
}

test "a port may be left out only if there's a default" {
  host = each("example.com", "10.0.0.1", "[::1]")
  expect Endpoint.parse(host) fails :missing_port
  expect Endpoint.parse(host, default_port: 443).text() == "{host}:443"
  expect Endpoint.parse("{host}:0", default_port: 443).port == 0
}

test "an IPv6 address needs its brackets, and nothing else may have them" {
  expect Endpoint.parse(each("::1", "::1:80", "1:2:3:4:5:6:7:8:80"), 80) fails :missing_brackets
  expect Endpoint.parse(
    each("[10.0.0.1]:80", "[a.com]:80", "[]:80", "[::1:80", "[::1]80", "[::1]:80:80")
  ) fails :bad_brackets
  expect Endpoint.parse("[[::1]]:80") fails :bad_ipv6
  expect Endpoint.parse("[fe80::1%eth0]:80") fails :zone
}

test "the host can't be left out" { expect Endpoint.parse(":80") fails :bad_host_name }

test "what's printed reads back" (address: Address, port: u16) {
  endpoint = Endpoint { host: :address(address), port }
  expect Endpoint.parse(endpoint.text()) == endpoint
}
