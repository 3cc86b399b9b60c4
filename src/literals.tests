// Draws literals by each language's own grammar, and fills them with what looks like a marker.
import ./helpers { scan }
import ./languages { Language }
import ./scanner { LineKind }

table Filling | text: Str {
  word        | "a"
  space       | " "
  slashes     | "//"
  opening     | "/*"
  closing     | "*/"
  apostrophe  | "'"
  quote       | `"`
  backtick    | "`"
  brace       | `}`
  backslash   | `\`
}

type Fillings = List<Filling> where it.size <= 6

fn spell(fillings: Fillings) -> Text { fillings.map(filling => filling.text).join("") }

// Puts a backslash before each of the `special` characters, and before each backslash.
fn escaped(fillings: Fillings, special: Str) -> Text {
  var text = ""
  for char in spell(fillings).chars {
    if char == '\\' or special.contains("{char}") { text.push('\\') }
    text.push_char(char)
  }

  text
}

// The literal has to be kept whole as code, and the comments around it have to be found.
fn expect_just_code(language: Language, code: Str) {
  text = "/* b */ a = {code} /* c\n d */ e"
  found = scan(language.syntax, text.lines()).map(line => copy line.code).join("")
  expect found.replace(" ", "") == "a={code}e".replace(" ", "").replace("\n", "")
}

type Levels = List<Fillings> where 1 <= it.size <= 3

const templates: List<(Language, Text)> = [
  (:javascript, "`"),
  (:typescript, "`"),
  (:vue, "`"),
  (:kotlin, `"`),
  (:groovy, `"`),
  (:groovy, `"""`),
  (:dart, `"`),
  (:dart, "'"),
  (:dart, "'''"),
]

test "a literal may hold code that holds a literal" (levels: Levels) {
  for (language, quote) in templates {
    var literal = "b"
    for fillings in levels {
      text = escaped(fillings, quote[..1])
      literal = "{quote}{text}$\{f(\{ c }, {literal})}{text}{quote}"
    }

    expect_just_code(language, literal)
  }
}

test "a literal pattern may hold a slash in a class" (inside: Fillings, outside: Fillings) {
  pattern = "/a[{escaped(inside, "")}]{escaped(outside, "/")}/g"
  for before in ["", "f(", "s => ", "s =>\n", "b &&\n"] {
    for language in [Language.javascript, Language.typescript, Language.vue] {
      expect_just_code(language, "{before}{pattern}")
    }
  }
}

test "a literal that's verbatim may hold quotes and new lines" (first: Fillings, second: Fillings) {
  text = "{spell(first)}\n{spell(second)}".replace(`"`, `""`)
  for prefix in ["@", "$@", "@$"] { expect_just_code(:csharp, "{prefix}\"{text}\"") }
}

test "a literal goes on past a backslash that ends its line" (first: Fillings, second: Fillings) {
  literal = "\"{escaped(first, `"`)}\\\n{escaped(second, `"`)}\""
  for language in [Language.c, Language.javascript] { expect_just_code(language, literal) }
}

test "a literal address in a style sheet may have quotes or not" (fillings: Fillings) {
  for language in [Language.css, Language.scss] {
    expect_just_code(language, "url(a{escaped(fillings, `"' `)})")
    expect_just_code(language, "url(\"a){escaped(fillings, `"`)}\")")
  }
}

// Each is Python that leaves a statement unfinished, with what would finish it.
table Unfinished | start: Str         | end: Str {
  argument       | "f("               | ")"
  second         | "f(g(a),"          | ")"
  joined         | `f("a)"`           | ")"
  value          | `d = {"a":`        | `}`
  choice         | "a = [b if c else" | "]"
  commented      | "f(  # a)"         | ")"
  continued      | `a = b or \`       | ""
}

// Each is Python after which a statement begins.
table Finished | text: Str {
  function     | "def f(a=(),\n b=[]):"
  class        | "class A:"
  tuple        | "a = 1,"
  bracket      | `a = "("  # [`
  misread      | "a = f\"\{b.split(\"(\")}\"\ndef f():"
}

// Returns the kind of the last line.
fn python_kind(lines: [Str]) -> LineKind? {
  scan(Language.python.syntax, lines.join("\n").lines()).last()?.kind
}

test "a Python string is a comment just if it's a whole statement" (
  before: Finished,
  around: Unfinished,
  fillings: Fillings,
) {
  for prefix in ["", "r", "R", "u", "U"] {
    for quote in [`"`, "'", `"""`, "'''"] {
      string = "  {prefix}{quote}a{escaped(fillings, quote[..1])}{quote}"
      expect python_kind([before.text, string]) == :comment
      expect python_kind([before.text, "{string}  # b"]) == :comment
      expect python_kind([before.text, around.start, string]) == :code
      expect python_kind([around.start, string, around.end, string]) == :comment
    }
  }
}

test "a Python string that begins a longer statement is code" (fillings: Fillings) {
  for quote in [`"`, `"""`] {
    text = "a{escaped(fillings, `"`)}"
    expect scan(Language.python.syntax, ["{quote}{text}{quote}.join(b)"])[0].code.contains(text)
  }
}

type Letter = u8 where 'a' <= it <= 'z'

test "documentation runs from a command to a line that begins with its end" (
  letter: Letter,
  fillings: Fillings,
) {
  languages = [(Language.perl, "={Char(letter)}a", "=cut"), (Language.ruby, "=begin", "=end")]
  for (language, start, end) in languages {
    text = spell(fillings)
    documentation = ["{start} {end}", "a{text}{end}", " {end}", "a", "{end} {text}"]
    code = ["a", "= b", " {start}"]
    lines = documentation[..] + code
    expect scan(language.syntax, lines.map(line => line[..])).map(line => line.kind)
      == List.filled(documentation.size, LineKind.comment) + List.filled(code.size, LineKind.code)
  }
}
