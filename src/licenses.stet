// Recognizes the license files of open-source libraries.
import ./encoding

// `phrase` is in lower case, with single spaces.
pub table License | title: Str | phrase: Str {
  apache          | "Apache"   | "apache license"
  boost           | "Boost"    | "boost software license"
  bsd             | "BSD"      | "redistribution and use in source and binary forms"
  eclipse         | "Eclipse"  | "eclipse public license"
  gpl             | "GPL"      | "gnu general public license"
  isc             | "ISC"      | "distribute this software for any purpose with or without fee"
  lgpl            | "LGPL"     | "gnu lesser general public license"
  mit             | "MIT"      | "permission is hereby granted, free of charge"
  mozilla         | "Mozilla"  | "mozilla public license"
  python          | "Python"   | "python software foundation"
  zlib            | "zlib"     | "altered source versions must be plainly marked"
}

// A list of other people's licenses, such as LICENSE-THIRD-PARTY, isn't named in this way.
const stems: List<Text> = ["license", "licence", "copying", "license-mit", "license-apache"]
const extensions: List<Text> = ["txt", "md", "rst", "lesser", "lib"]

pub fn is_license_name(file_name: Str) -> Bool {
  name = file_name.lower_ascii()
  (stem, extension) = name.cut('.')
  stems.has(stem) and (extension is none or extension is some(found) and extensions.has(found))
}

// Some licenses mention others, so the one that's named first is the answer.
pub fn identify(text: [u8]) -> License? {
  lower = text.lower_ascii()
  var words = List<u8>()
  for line in encoding.split_lines(lower) {
    for word in line.words() {
      words.extend(word)
      words.push(' ')
    }
  }

  found = License.all.filter_map(license => (try words.find_bytes(license.phrase), license))
  (_, first) = try found.min_by(((position, _)) => position)
  first
}

expect is_license_name(each("LICENSE", "Licence.md", "COPYING.LESSER"))
expect not is_license_name(each("LICENSE-THIRD-PARTY", "LICENSE.golang", "licenses.txt"))

expect identify("Permission is hereby\r\n  granted, free of charge, to") == :mit
expect identify("Mozilla Public License 2.0 ... the GNU General Public License") == :mozilla
expect identify("Copyright Supplier Ltd. All rights reserved.") is none
