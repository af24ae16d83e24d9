test "each form is described" {
  expect describe("2001:DB8:0::1") == "address 2001:db8::1"
  expect describe("10.0.0.0/255.0.0.0") == "network 10.0.0.0/8, up to 10.255.255.255"
  expect describe("10.0.0.1-10.0.0.3") == "range 10.0.0.1-10.0.0.3 = 10.0.0.1/32 10.0.0.2/31"
  expect describe("Example.com") == "name example.com"
  expect describe("[::1]:80") == "endpoint [::1]:80"
  expect describe("a:b") == "refused: a port is a number from 0 to 65535"
}
