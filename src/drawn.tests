// Small deliveries and settings for tests to draw. They have few folders, names and lines, so that
// copies, licenses, corrections and links often meet.
import ./corrections { Correction, Effect }
import ./customers { Customers }
import ./families { Percent }
import ./survey { Settings }

pub table Folder | prefix: Str {
  top            | ""
  pay            | "pay/"
  acme           | "pay/acme/"
  beta           | "pay/beta/"
  vendor         | "pay/vendor/"
  generated      | "generated/"
}

// A # stands for a number that keeps the names apart.
pub table Name | form: Str {
  c            | "#.c"
  header       | "#.h"
  parser       | "#.tab.c"
  python       | "#.py"
  script       | "run#"
  document     | "#.txt"
  license      | "LICENSE"
}

pub data Place { folder: Folder, name: Name }

pub fn Place.path(self, number: Int) -> Text {
  "{@folder.prefix}{@name.form.replace("#", "{number}")}"
}

// Each line that begins with // or # is code in one language and a comment in the other.
pub table Opening | text: Str {
  plain           | "// a\n# b\n\n"
  script          | "#!/usr/bin/python\n"
  license         | "// Apache License\n"
  notice          | "// Generated by make.\n"
  banner          | "// @license React\n"
}

pub type Small = Int where 0 <= it <= 6

// A file with a run of lines from a short alphabet, so that many are copies and some form chains.
// Some letters are the name of the customer that it's for, and one is always Acme's.
pub data File {
  place: Place,
  opening: Opening,
  start: Small,
  extra: Small,
  is_edited: Bool,
  customer: Customer,
}

pub table Customer | spelling: Str {
  acme             | "acme"
  shouted          | "ACME"
  beta             | "beta"
  unnamed          | "crux"
}

pub type Files = List<File> where 1 <= it.size <= 12

pub fn File.text(self) -> Text {
  var text: Text = if @place.name is :license { Opening.license.text } else { @opening.text }
  for letter in "abcdefghijkalbmncopq"[@start..@start + 8 + @extra].chars {
    text.add(match letter {
      'a' | 'e' | 'i' => "{letter}_{@customer.spelling};\n"
      'g' => "e_acme;\n"
      else => "{letter};\n"
    })
  }

  if @is_edited { text.add("\nedit{@start};\n}\n") }
  text
}

pub table Pattern | text: Str {
  pay             | "pay"
  all_of_pay      | "pay/**"
  acme            | "acme"
  vendor          | "vendor/"
  generated       | "/generated"
  headers         | "*.h"
  first           | "0.*"
}

// Worked out by hand for the drawn paths, so that it shares nothing with the program's matching.
pub fn Pattern.covers(self, path: Str) -> Bool {
  match self {
    :pay | :all_of_pay => path.starts_with("pay/")
    :acme => path.starts_with("pay/acme/")
    :vendor => path.starts_with("pay/vendor/")
    :generated => path.starts_with("generated/")
    :headers => path.ends_with(".h")
    :first => path.starts_with("0.") or path.contains("/0.")
  }
}

pub fn Pattern.exclusion(self) -> Correction {
  Correction.parse(:excluded, @text) else panic("the pattern is valid")
}

pub type Corrections = List<(Effect, Pattern)> where it.size <= 3

pub data Options { similarity: Percent, corrections: Corrections, has_customers: Bool }

pub fn Options.settings(self) -> Settings {
  corrections = @corrections.map(((effect, pattern)) => {
    Correction.parse(effect, pattern.text) else panic("the pattern is valid")
  })

  named = if @has_customers { Customers(["acme", "Beta"]) } else { customers.nobody }
  Settings { similarity: @similarity, corrections, customers: named }
}
