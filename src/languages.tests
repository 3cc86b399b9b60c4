import ./scanner { Scanner }

expect of_name("Payment.JAVA") == :java
expect of_name("jquery.min.js") == :javascript
expect of_name("CMakeLists.txt") == :cmake
expect of_name(each("notes.txt", "a.c.orig", "c", "", ".")) is none

expect of_script("#!/bin/sh -e\r\necho") == :shell
expect of_script("#!/usr/bin/env -S python3.11 -u") == :python
expect of_script(each("", "#!", "# sh", "#!/bin/unknown\nsh")) is none

test "no two languages share a name" {
  language = each(Language.all)
  for name in language.names.words() { expect by_name.get(name) == language }
  for name in language.interpreters.words() { expect by_interpreter.get(name) == language }
}

test "no marker is hidden by an earlier one" {
  all = each(Language.all).syntax.markers
  for at, marker in all {
    expect not all[..at].any(earlier => {
      marker.open.starts_with(earlier.open) and earlier.place is :anywhere
    })
  }
}

// Returns a letter for each line: c for code, # for a comment and a dot for a blank.
fn sketch(language: Language, lines: [Str]) -> Text {
  var scanner = Scanner(), letters = ""
  for line in lines {
    letters += match scanner.scan(language.syntax, line) {
      :code => "c"
      :comment => "#"
      :blank => "."
    }
  }

  letters
}

expect sketch(:c, [`q = '"'; /* a`, "b */", "", `s = "/*";`, "// c"]) == "c#.c#"
expect sketch(:csharp, [`p = @"C:\";`, "// a", `q = @"`, "// b", `";`]) == "c#ccc"
expect sketch(:go, ["s := `\\", "// a", "`", "// b"]) == "ccc#"
expect sketch(:rust, [`f<'a>('"', '\"');`, "/* /* */", "*/", `r#"a"`, `// "#`]) == "c##cc"
expect sketch(:javascript, ["s.replace(/`/g, a)", "// b", "t = `", "// c", "`"]) == "c#ccc"

expect sketch(:python, [`"""Doc."""`, "def f():", `  r"""a`, `  """`, `  s = """`, "# b"])
  == "#c##cc"

expect sketch(:shell, ["# a", "echo $# 'b", "# c"]) == "#c#"
expect sketch(:sql, [`-- a`, `select '\', '/*'`, "from t", "/* b */"]) == "#cc#"
expect sketch(:jcl, ["//* A", "//STEP1 EXEC PGM=PAY"]) == "#c"
expect sketch(:fortran_77, ["C A", "      CALL F"]) == "#c"
expect sketch(:pascal, [`{ a }`, `{$R *.res}`, "(* b *)"]) == "#c#"
expect sketch(:php, ["# a", "#[Route]"]) == "#c"
expect sketch(:perl, ["=head1 A", "b", "=cut", "$#c"]) == "###c"
expect sketch(:html, ["<p>it's", "<!-- a", "-->"]) == "c##"
