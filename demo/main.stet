// A program that uses the package. It reads one entry from each line of its input, and says what
// the entry is, or why it's refused.
import io
import netaddr

fn describe(entry: Str) -> Text {
  notation = netaddr.parse(entry) catch problem { return "refused: {problem}" }
  match notation {
    :address(address) => "address {address}"
    :network(network) => "network {network}, up to {network.last()}"
    :range(range) => "range {range} = {range.prefixes().map(prefix => prefix.text()).join(" ")}"
    :name(name) => "name {name}"
    :endpoint(endpoint) => "endpoint {endpoint}"
  }
}

fn main() {
  io.each_stdin_line(line => Console.print(describe(line.utf8_lossy())))
}
