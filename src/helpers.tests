// What the tests of several modules share.
import ./address { Address }
import ./address_set { AddressSet }

pub fn has(set: AddressSet, address: Str) -> Bool { set.contains(Address.parse(address)) }

// Every text of up to four of the parts.
pub fn texts_of(parts: [Str]) -> List<Text> {
  var texts: List<Text> = [""]
  for _ in 0..4 {
    texts = [""] + texts.flat_map(text => parts.map(part => "{text}{part}"))
  }

  texts
}
