test "a name has one spelling" {
  expect HostName.parse(each("db.example.com", "DB.Example.COM", "db.example.com.")).text()
    == "db.example.com"
}

test "real names may have digits, hyphens and underscores" {
  name = each(
    "localhost",
    "3com",
    "a.b",
    "3f4e5a6b7c8d",
    "163.com",
    "1.163.com",
    "1.163.com.cn",
    "www.163.cc",
    "69.xxx",
    "a.b.c.d",
    "h1.2.r3.d4",
    "0.pool.ntp.org",
    "0xproject.com",
    "10.0.0.1.example.com",
    "4.3.2.1.in-addr.arpa",
    "ip-10-0-0-1",
    "_sip._tcp.example.com",
    "xn--e1afmkfd.xn--p1ai",
  )

  expect HostName.parse(name).text() == name
}

test "an address is never a name, however it's mangled" {
  text = each(
    "10.0.0.1",
    "010.0.0.1",
    "10.0.0.256",
    "127.1",
    "1.2.3.4.5",
    "2130706433",
    "0x7f000001",
    "0X7F.0.0.0X1",
    "0x",
    "1O.0.0.1",
    "10.0.0.1a",
    "10.0.0.x",
    "10.0.0.xx",
    "1.2.3.com",
    "10.0.0.1.local",
    "1.2.3.4.5.local",
    "0xa.0.0.1.local",
    "192.168.x.x",
    "192.168.Xxx.yyy",
    "10.0.xx.xx-10.0.yy.yy",
    "10.x",
    "10.a._",
    "0xa.0.0.l",
    "10.0.0.1_0",
    "10.0.0.1-9",
    "10.0.0.1-10.0.0.x",
    "10-0-0-1",
    "example.1",
  )

  expect HostName.parse(text + each("", ".")) fails :numeric_host_name
}

test "one wrong byte doesn't turn an address into a name" (number: u32, c: Ascii) {
  address = number.be_bytes().map(byte => "{byte}").join(".")
  for at in 0..=address.size {
    expect HostName.parse("{address[..at]}{Char(c)}{address[at..]}") fails _
    if at < address.size {
      expect HostName.parse("{address[..at]}{Char(c)}{address[at + 1..]}") fails _
    }
  }
}

test "labels aren't empty, and hold no other characters" {
  text = each(
    "",
    ".",
    "_",
    ".a",
    "a..b",
    "a..",
    "-a",
    "a-.b",
    "a b",
    "a\n",
    "*.a",
    "a@b",
    "::1",
    "é",
    "１２７。１",
  )
  expect HostName.parse(text) fails :bad_host_name
}

test "the limits are those of DNS" {
  label = "a".repeat(63)
  longest = "{label}.{label}.{label}.{"a".repeat(61)}"
  expect HostName.parse(longest + each("", ".")).text() == longest
  expect HostName.parse(each("{longest}a", "{label}a")) fails :long_host_name
}
