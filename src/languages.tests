import ./helpers { scan }

expect of_name("Payment.JAVA") == :java
expect of_name("jquery.min.js") == :javascript
expect of_name("CMakeLists.txt") == :cmake
expect of_name(each("notes.txt", "a.c.orig", "c", "", ".")) is none

expect of_script("#!/bin/sh -e\r\necho") == :shell
expect of_script("#!/usr/bin/env -S python3.11 -u") == :python
expect of_script(each("", "#!", "# sh", "#!/bin/unknown\nsh")) is none

test "only a script's first line names its language" (bytes: List<u8>) {
  rest = bytes.filter(byte => byte != '\n')
  for (first, language) in [("#!/bin/perl", some(Language.perl)), ("#!/bin/unknown", none)] {
    for ending in ["\n", "\r\n", "\r"] {
      expect of_script(concat([first, ending, rest, " sh\n"])) == language
    }
  }
}

test "no two languages share a name" {
  language = each(Language.all)
  for name in language.names.words() { expect by_name.get(name) == language }
  for name in language.interpreters.words() { expect by_interpreter.get(name) == language }
}

test "no marker is hidden by an earlier one" {
  all = each(Language.all).syntax.markers
  for at, marker in all {
    expect not all[..at].any(earlier => {
      marker.open.starts_with(earlier.open) and earlier.place is :anywhere
    })
  }
}

// Returns a letter for each line: c for code, # for a comment and a dot for a blank.
fn sketch(language: Language, lines: [Str]) -> Text {
  var letters = ""
  for line in scan(language.syntax, lines) {
    letters += match line.kind {
      :code => "c"
      :comment => "#"
      :blank => "."
    }
  }

  letters
}

expect sketch(:c, [`q = '"'; /* a`, "b */", "", `s = "/*";`, "// c"]) == "c#.c#"
expect sketch(:csharp, [`p = @"C:\";`, "// a", `q = @"`, "// b", `";`]) == "c#ccc"
expect sketch(:go, ["s := `\\", "// a", "`", "// b"]) == "ccc#"
expect sketch(:rust, [`f<'a>('"', '\"');`, "/* /* */", "*/", `r#"a"`, `// "#`]) == "c##cc"
expect sketch(:javascript, ["s.replace(/`/g, a)", "// b", "t = `", "// c", "`"]) == "c#ccc"

expect sketch(:python, [`"""Doc."""`, "def f():", `  r"""a`, `  """`, `  s = """`, "# b"])
  == "#c##cc"

expect sketch(:shell, ["# a", "echo $# 'b", "# c"]) == "#c#"
expect sketch(:sql, [`-- a`, `select '\', '/*'`, "from t", "/* b */"]) == "#cc#"
expect sketch(:jcl, ["//* A", "//STEP1 EXEC PGM=PAY"]) == "#c"
expect sketch(:fortran_77, ["C A", "      CALL F"]) == "#c"
expect sketch(:pascal, [`{ a }`, `{$R *.res}`, "(* b *)"]) == "#c#"
expect sketch(:php, ["# a", "#[Route]"]) == "#c"
expect sketch(:perl, ["=head1 A", "b", "=cut", "$#c"]) == "###c"
expect sketch(:html, ["<p>it's", "<!-- a", "-->"]) == "c##"

test "a string's contents don't turn the code after it into a comment" {
  (language, line): (Language, Str) = each(
    (:javascript, "get(`$\{all ? `/api/*` : one}`)"),
    (:javascript, `a = /^[^/]+\/*$/`),
    (:javascript, "a = s => /\\/*$/.test(s)"),
    (:vue, "get(`/api/*`)"),
    (:kotlin, `accept("${type ?: "*/*"}")`),
    (:csharp, `a = @"""" + @"b """" /*";`),
    (:scss, "a: url(icons/*.svg);"),
  )

  expect sketch(language, [line, "b", "/* c */", "d"]) == "cc#c"
}

expect sketch(:csharp, [`a = @"`, `<a href=""b"">`, "src/*.cs", `";`, "c"]) == "ccccc"
expect sketch(:c, [`a = "b \`, `src/*.c";`, "d"]) == "ccc"

expect sketch(:python, ["queries = \{", `  "a":`, `    """select a`, `    from b""",`, "}"])
  == "ccccc"

expect sketch(:python, ["def f():", `  "Doc."`, "def g():", "  r'''Doc.", "  '''"]) == "c#c##"

expect sketch(:perl, ["=back", "a", "=cut", "=pod", "b C<=cut>", "c", "=cut", "d"]) == "#######c"

// Returns lines that use each of the language's markers, with « and » around every comment. They're
// written from the language's own rules, and share nothing with the table.
fn sample(language: Language) -> List<Text> {
  c_comments = line_comment("//") + block_comment("/*", "*/")
  c_like = c_comments + short_strings([`"`, "'"], "// c", :escapes)
  nesting_c_comments = line_comment("//") + nested_comment("/*", "*/")
  nesting_c_like = nesting_c_comments + short_strings([`"`, "'"], "// c", :escapes)
  hash_like = line_comment("#") + short_strings([`"`, "'"], "# c", :escapes)
  fortran_like = line_comment("!") + short_strings([`"`, "'"], "! c", :raw)
  javascript_like = c_like
    + long_string("`", "`", "// c", :escapes)
    + [`a = /\/*'/ «// c»`, "return /'/ «// c»", "a / b «// c»"]

  match language {
    :ada => line_comment("--") + short_strings([`"`], "-- c", :raw) + ["A'First «-- c»"]
    :assembly => c_like + remarks(["#"]) + ["  «; a»", "#include <a.h>", "mov r0, # 1; ret"]
    :batch => ["«:: a»", ":label", "echo rem a :: b"]
      + remarks(["REM", "Rem", "rem", "@REM", "@Rem", "@rem"])
    :c | :objective_c | :protobuf => c_like
    :cmake => hash_like + block_comment("#[[", "]]")
    :cobol =>
      ["«* A»", "«/ A»", " * B / C"] + line_comment("*>") + short_strings([`"`, "'"], "*> C", :raw)
    :cpp => c_like + long_string(`R"(`, `)"`, "// c", :raw)
    :csharp => c_like
      + long_string(`@"`, `"`, "// c", :raw)
      + long_string(`@$"`, `"`, "// c", :raw)
      + long_string(`"""`, `"""`, "// c", :raw)
    :css => block_comment("/*", "*/")
      + short_strings([`"`, "'"], "/* c */", :escapes)
      + ["url(a/*b) «/* c */»"]
    :dart => nesting_c_like
      + triple_quoted("// c")
      + [`"""`, "'''"].flat_map(quotes => long_string("r{quotes}", quotes, "// c", :raw))
      + [`r"${\" «// c»`, `r'${\' «// c»`]
    :docker | :shell => line_comment("#")
      + ["echo $# a#b"]
      + short_strings([`"`], " # c", :escapes)
      + short_strings(["'"], " # c", :raw)
    :fortran => fortran_like + ["CALL F"]
    :fortran_77 => fortran_like + ["«C A»", "«c a»", "«* A»", "      CALL F", "     *  c"]
    :go => c_like + long_string("`", "`", "// c", :raw)
    :groovy => c_like + triple_quoted("// c")
    :html =>
      block_comment("<!--", "-->") + block_comment("<%--", "--%>") + [`<p>It's 6" «<!-- c -->»`]
    :java => c_like + long_string(`"""`, `"""`, "// c", :escapes)
    :javascript | :typescript => javascript_like
    :jcl => ["«//* A»", "//PAY EXEC PGM=A,PARM='//* B'"]
    :kotlin | :scala => nesting_c_like + long_string(`"""`, `"""`, "// c", :raw)
    :lua => line_comment("--")
      + block_comment("--[[", "]]")
      + long_string("[[", "]]", "-- c", :raw)
      + short_strings([`"`, "'"], "-- c", :escapes)
    :make | :r => hash_like
    :pascal => line_comment("//")
      + block_comment(`{`, `}`)
      + block_comment("(*", "*)")
      + short_strings(["'"], "// c", :raw)
      + [`{$R *.res} «// c»`]
    :perl => hash_like
      + ["$#a «# c»", "a =head"]
      + ["=pod", "=head1", "=item", "=over", "=encoding", "=begin", "=for"].flat_map(
        start => document(start, "=cut")
      )
    :php => c_like + line_comment("#") + ["#[Route] «# c»"]
    :pli => block_comment("/*", "*/") + short_strings([`"`, "'"], "/* c */", :raw)
    :powershell => line_comment("#")
      + block_comment("<#", "#>")
      + ["echo a#b"]
      + short_strings([`"`, "'"], " # c", :raw)
    :python => hash_like
      + triple_quoted("# c")
      + ["", "r", "R", "u", "U"].flat_map(prefix => {
        [`"""`, "'''"].flat_map(quotes => block_comment_alone("{prefix}{quotes}", quotes))
          + [`"`, "'"].map(quote => "«{prefix}{quote} a{quote}»")
      })
      + ["f(", `"""a""")`]
    :rexx => nested_comment("/*", "*/") + short_strings([`"`, "'"], "/* c */", :raw)
    :ruby => hash_like + document("=begin", "=end") + [`#{name} «# c»`, "a =begin"]
    :rust => nesting_c_comments
      + long_string(`"`, `"`, "// c", :escapes)
      + long_string(`r"`, `"`, "// c", :raw)
      + long_string(`r#"a"`, `"#`, "// c", :raw)
      + ["f<'a>() «// c»", `'"' «// c»`, `'\"' «// c»`]
    :scss => c_like + ["url(http://a) «// c»"]
    :sql => line_comment("--") + block_comment("/*", "*/") + short_strings([`"`, "'"], "-- c", :raw)
    :swift => nesting_c_comments
      + short_strings([`"`], "// c", :escapes)
      + long_string(`"""`, `"""`, "// c", :escapes)
    :visual_basic => line_comment("'")
      + short_strings([`"`], "' c", :raw)
      + remarks(["REM", "Rem", "rem"])
      + ["Dim Theorem As B"]
    :vue => javascript_like + block_comment("<!--", "-->")
  }
}

fn line_comment(mark: Str) -> List<Text> { ["«{mark} a»", "b «{mark} it's \"c»"] }

fn remarks(words: [Str]) -> List<Text> {
  words.flat_map(word => ["«{word} a»", "  «{word}\ta»", "«{word}»", "«{word} »", "{word}ove"])
}

fn block_comment(open: Str, close: Str) -> List<Text> {
  ["a «{open} b»", "«it's \"c»", "«{open} d \\{close}» e"]
}

fn nested_comment(open: Str, close: Str) -> List<Text> {
  ["a «{open} {open} b {close}»", "«it's \"c»", "«d \\{close}» e"]
}

fn block_comment_alone(open: Str, close: Str) -> List<Text> {
  ["def f():", "  «{open}a»", "«b»", "  «{close}»", "c"]
}

fn document(start: Str, end: Str) -> List<Text> { ["«{start} a»", "«b»", "«{end}»", "c"] }

type Backslash = escapes | raw

// Returns the end of a string that holds a comment's marker, and then a real comment.
fn string_end(close: Str, comment: Str, backslash: Backslash) -> Text {
  inside = match backslash {
    :escapes => "{comment} \\{close} {comment} \\\\"
    :raw => "{comment} \\"
  }

  "{inside}{close} «{comment}»"
}

// One that's left open ends with its line.
fn short_strings(quotes: [Str], comment: Str, backslash: Backslash) -> List<Text> {
  quotes.flat_map(quote => {
    ["a = {quote}{string_end(quote, comment, backslash)}", "b = {quote}", "«{comment}»"]
  })
}

fn long_string(open: Str, close: Str, comment: Str, backslash: Backslash) -> List<Text> {
  ["a = {open}", "{comment}", string_end(close, comment, backslash)]
}

fn triple_quoted(comment: Str) -> List<Text> {
  [`"""`, "'''"].flat_map(quotes => long_string(quotes, quotes, comment, :escapes))
}

// Returns the lines of a sample whose code isn't found to be just what's outside the « and ».
fn misread_lines(syntax: Syntax, lines: [Text]) -> List<Text> {
  unmarked = lines.map(line => line.replace("«", "").replace("»", ""))
  found = scan(syntax, unmarked.map(line => line[..]))
  var misread = List<Text>()
  for at, line in lines {
    (before, rest) = line.cut_text("«")
    (_, after) = (rest else "").cut_text("»")
    code = "{before}{after else ""}".replace(" ", "")
    is_right = found[at].code.replace(" ", "") == code
      and found[at].kind == if code.is_empty() { :comment } else { :code }

    if not is_right { misread.push(line) }
  }

  misread
}

test "every language's comments are told from its code and its strings" {
  language = each(Language.all)
  expect misread_lines(language.syntax, sample(language)) == []
}

// So a marker can't be added to the table without a line in the sample.
test "the sample needs every one of its language's markers" {
  language = each(Language.all)
  all = language.syntax.markers
  for at, marker in all {
    without = Syntax([copy all[..at], copy all[at + 1..]])
    expect (marker.open, misread_lines(without, sample(language)).is_empty())
      == (marker.open, false)
  }
}

test "another language's marker begins no comment" {
  language = each(Language.all)
  for mark in ["//", "/*", "#", "--", ";", "!", "'", "(*", `{`, "<!--", "::", "*", "REM", "C"] {
    // In COBOL, a slash in the first column begins a comment whatever follows it.
    is_own = sample(language).any(line => line.contains("«{mark} ") or line == "«{mark[..1]} A»")
    first_line = sketch(language, ["{mark} a", "*/"])[..1]
    expect (mark, first_line) == (mark, if is_own { "#" } else { "c" })
  }
}
