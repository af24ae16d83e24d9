// A program that uses the package's sets. It reads the lists in the files that it's given.
import io
import netaddr { Address, AddressSet }

const usage = """
  usage: lists show LIST
         lists union|intersection|difference|contains LIST OTHER
         lists lookup LIST < ADDRESSES
  """

fn load(path: Setting) -> AddressSet { AddressSet.parse(io.read_text("{path}")) }

fn run(args: [Setting]) -> u8 {
  match args {
    ["show", list] => Console.print(load(list).text())
    ["union", a, b] => Console.print(load(a).union(load(b)).text())
    ["intersection", a, b] => Console.print(load(a).intersection(load(b)).text())
    ["difference", a, b] => Console.print(load(a).difference(load(b)).text())
    ["contains", a, b] => Console.print("{load(a).contains_all(load(b))}")
    ["lookup", list] => {
      set = load(list)
      io.each_stdin_line(line => Console.print("{set.contains(Address.parse(line.utf8_lossy()))}"))
    }
    else => {
      Console.print(usage)
      return 2
    }
  }

  0
}

fn main() -> u8 {
  run(Env.args()) catch netaddr.BadList(refusal) {
    Console.print("{refusal}")
    1
  }
}
