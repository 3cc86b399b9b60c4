// The customers' names, which a supplier changes throughout to make one's copy for another.
import system
import unicode
import ./entries { printable }

pub type Customers {
  // In the order given, and in the form that `printable` gives.
  pub readonly names: List<Text> = [],
}

pub type Refusal = alone | wordless(name: Text) | repeated(first: Text, second: Text)

pub fn Refusal.message(self) -> Text {
  match self {
    :alone => "--customer needs at least two names, and is given once for each"
    :wordless(name) => "--customer \"{name}\" is empty, or mere punctuation or spacing"
    :repeated(first, second) => "--customer {first} and --customer {second} are the same name"
  }
}

pub const nobody = Customers {}

pub fn Customers.new(given: [Text]) -> Customers {
  var customers = Customers {}, positions = Map<List<u8>, Size>()
  for at, text in given {
    bytes = system.raw_name_bytes(text)
    name = printable(bytes)
    if text.chars.all(is_punctuation_or_spacing) { fail Refusal.wordless(name) }

    first = positions.get_or_insert(bytes.lower_ascii(), at)
    if first != at { fail Refusal.repeated(customers.names[first], name) }
    customers.names.push(name)
  }

  if given.size == 1 { fail Refusal.alone }
  customers
}

fn is_punctuation_or_spacing(char: Char) -> Bool {
  if Int(char) < 0x80 { return not (char.is_digit() or unicode.is_letter(char)) }
  char.is_space() or unicode.category(char).label.starts_with("P")
}
