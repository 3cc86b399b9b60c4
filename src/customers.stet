// The customers' names, which a supplier changes throughout to make one's copy for another.
import system
import unicode
import ./entries { printable }

pub type Customers {
  // In the order given, and in the form that `printable` gives.
  pub readonly names: List<Text> = [],
  prefixes: List<Prefix> = [Prefix {}],  // The first is the empty one.
}

// The start of one or more names, in lower case. A line is read by stepping from one to the next,
// so that more names make it no slower.
data Prefix {
  longer: [Size; 256] = [0; 256],  // where each byte leads, or 0 if no name goes on with it
  customer: Size? = none,          // whose whole name this is
}

pub type Refusal = alone | wordless(name: Text) | repeated(first: Text, second: Text)

pub fn Refusal.message(self) -> Text {
  match self {
    :alone => "--customer needs at least two names, and is given once for each"
    :wordless(name) => "--customer \"{name}\" is empty, or mere punctuation or spacing"
    :repeated(first, second) => "--customer {first} and --customer {second} are the same name"
  }
}

pub const nobody = Customers {}

pub fn Customers.new(given: [Text]) -> Customers {
  var customers = Customers {}
  for at, text in given {
    bytes = system.raw_name_bytes(text)
    name = printable(bytes)
    if text.chars.all(is_punctuation_or_spacing) { fail Refusal.wordless(name) }

    end = customers.add_prefixes(bytes.lower_ascii())
    if customers.prefixes[end].customer is some(first) {
      fail Refusal.repeated(customers.names[first], name)
    }

    customers.prefixes[end].customer = at
    customers.names.push(name)
  }

  if given.size == 1 { fail Refusal.alone }
  customers
}

fn is_punctuation_or_spacing(char: Char) -> Bool {
  if Int(char) < 0x80 { return not (char.is_digit() or unicode.is_letter(char)) }
  char.is_space() or unicode.category(char).label.starts_with("P")
}

// Returns the position of the last one, which is the whole name.
fn Customers.add_prefixes(edit self, name: [u8]) -> Size {
  var prefix = 0
  for byte in name {
    if @prefixes[prefix].longer[byte] == 0 {
      @prefixes[prefix].longer[byte] = @prefixes.size
      @prefixes.push(Prefix {})
    }

    prefix = @prefixes[prefix].longer[byte]
  }

  prefix
}

// No line has this byte, so a name never equals other text.
const name_mark: u8 = '\n'

// A line with the same mark in place of each name.
pub data Masked {
  text: List<u8> = [],
  customers: List<Size> = [],  // the position of each name that was found, once
}

// Returns none if the line has no name.
pub fn Customers.mask(self, line: [u8]) -> Masked? {
  if @names.is_empty() { return none }

  var masked = Masked {}, done = 0
  for at in 0..line.size {
    if at < done { continue }

    (customer, size) = @longest_name_starting(line[at..]) else continue
    masked.text.extend(line[done..at])
    masked.text.push(name_mark)
    _ = masked.customers.push_unique(customer)
    done = at + size
  }

  if masked.customers.is_empty() { return none }
  masked.text.extend(line[done..])
  masked
}

// Returns whose name it is, and its size.
fn Customers.longest_name_starting(self, text: [u8]) -> (Size, Size)? {
  var prefix = 0, longest: (Size, Size)? = none
  for at, byte in text {
    prefix = @prefixes[prefix].longer[byte.lower_ascii()]
    if prefix == 0 { break }
    if @prefixes[prefix].customer is some(customer) { longest = (customer, at + 1) }
  }

  longest
}
