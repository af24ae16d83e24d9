// Why a text was refused. No message repeats the text, so all of them are safe to log.
pub table Problem | message: Str {
  leading_zero    | "a number has a leading zero, which some programs read as octal"
  bad_ipv4        | "an IPv4 address is four numbers from 0 to 255, with dots between them"
  bad_ipv6        | "an IPv6 address is eight groups of 1 to 4 hex digits, and one :: may stand for some"
  zone            | "an address can't have a %zone, which only means something on one machine"
}

pub Problem is Shown {
  fn text(self) -> Text { @message }
}
