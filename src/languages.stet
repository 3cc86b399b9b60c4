// The table of languages: how each is recognized, and how it marks its comments and strings.
import ./encoding
import ./markers { Syntax, between, only_if_closed, quoted, to_line_end, with_holes }

// `names` has extensions, which begin with a dot, and whole file names, all in lower case.
// `interpreters` has the programs that the #! line of a file with no extension may name.
pub table Language | title: Str         | syntax: read Syntax | names: Str                             | interpreters: Str {
  ada              | "Ada"              | ada_syntax          | ".ada .adb .ads"                       | ""
  assembly         | "Assembly"         | assembly_syntax     | ".asm .s"                              | ""
  batch            | "Batch"            | batch_syntax        | ".bat .cmd"                            | ""
  c                | "C"                | c_syntax            | ".c .h .pc"                            | ""
  cmake            | "CMake"            | cmake_syntax        | ".cmake cmakelists.txt"                | ""
  cobol            | "COBOL"            | cobol_syntax        | ".cbl .cob .cobol .cpy .pco"           | ""
  cpp              | "C++"              | cpp_syntax          | ".cc .cpp .cxx .hh .hpp .hxx"          | ""
  csharp           | "C#"               | csharp_syntax       | ".cs"                                  | ""
  css              | "CSS"              | css_syntax          | ".css"                                 | ""
  dart             | "Dart"             | dart_syntax         | ".dart"                                | ""
  docker           | "Dockerfile"       | shell_syntax        | "dockerfile"                           | ""
  fortran          | "Fortran"          | fortran_syntax      | ".f90 .f95 .f03 .f08"                  | ""
  fortran_77       | "Fortran 77"       | fortran_77_syntax   | ".f .for .f77"                         | ""
  go               | "Go"               | go_syntax           | ".go"                                  | ""
  groovy           | "Groovy"           | groovy_syntax       | ".groovy .gradle jenkinsfile"          | "groovy"
  html             | "HTML"             | html_syntax         | ".html .htm .xhtml .jsp .aspx .cshtml" | ""
  java             | "Java"             | java_syntax         | ".java"                                | ""
  javascript       | "JavaScript"       | javascript_syntax   | ".js .jsx .mjs .cjs"                   | "node"
  jcl              | "JCL"              | jcl_syntax          | ".jcl"                                 | ""
  kotlin           | "Kotlin"           | kotlin_syntax       | ".kt .kts"                             | ""
  lua              | "Lua"              | lua_syntax          | ".lua"                                 | "lua"
  make             | "Make"             | hash_syntax         | ".mk makefile gnumakefile"             | "make"
  objective_c      | "Objective-C"      | c_syntax            | ".m .mm"                               | ""
  pascal           | "Pascal"           | pascal_syntax       | ".pas .dpr"                            | ""
  perl             | "Perl"             | perl_syntax         | ".pl .pm"                              | "perl"
  php              | "PHP"              | php_syntax          | ".php"                                 | "php"
  pli              | "PL/I"             | pli_syntax          | ".pli .pl1"                            | ""
  powershell       | "PowerShell"       | powershell_syntax   | ".ps1 .psm1"                           | "pwsh"
  protobuf         | "Protocol Buffers" | c_syntax            | ".proto"                               | ""
  python           | "Python"           | python_syntax       | ".py .pyi .pyw"                        | "python"
  r                | "R"                | hash_syntax         | ".r"                                   | "Rscript"
  rexx             | "REXX"             | rexx_syntax         | ".rexx .rex"                           | "rexx"
  ruby             | "Ruby"             | ruby_syntax         | ".rb .rake rakefile gemfile"           | "ruby"
  rust             | "Rust"             | rust_syntax         | ".rs"                                  | ""
  scala            | "Scala"            | scala_syntax        | ".scala"                               | ""
  scss             | "SCSS and Less"    | scss_syntax         | ".scss .less"                          | ""
  shell            | "Shell"            | shell_syntax        | ".sh .bash .ksh .zsh"                  | "sh bash dash ksh zsh"
  sql              | "SQL"              | sql_syntax          | ".sql .ddl .pks .pkb .pls"             | ""
  swift            | "Swift"            | swift_syntax        | ".swift"                               | ""
  typescript       | "TypeScript"       | javascript_syntax   | ".ts .tsx .mts .cts"                   | ""
  visual_basic     | "Visual Basic"     | basic_syntax        | ".vb .vbs .bas"                        | ""
  vue              | "Vue"              | vue_syntax          | ".vue"                                 | ""
}

const c_block = between(:block_comment, "/*", "*/")
const c_comments = to_line_end(["//"]) + c_block
const nested_c_comments = to_line_end(["//"]) + between(:nested_comment, "/*", "*/")
const strings = quoted(:string, [`"`, "'"])
const raw_strings = quoted(:raw_string, [`"`, "'"])
const triple_quotes: List<markers.Opening> = [`"""`, "'''"]
const bare_address = between(:string, "url(", ")", :unquoted)

// For the languages whose files may hold a page's text, such as "Put them in docs/*.md".
const page_comments = to_line_end(["//"]) + only_if_closed(c_block)

const javascript_strings =
  strings + with_holes(quoted(:long_string, ["`"])) + quoted(:pattern, ["/"], :operand)

const ada_syntax = Syntax([to_line_end(["--"]), quoted(:raw_string, [`"`])])

const assembly_syntax =
  Syntax([to_line_end([";"], :line_start), to_line_end(["#"], :first_word), c_comments, strings])

const basic_syntax = Syntax([
  to_line_end(["'"]),
  to_line_end(["REM", "Rem", "rem"], :first_word),
  quoted(:raw_string, [`"`]),
])

const batch_syntax = Syntax([
  to_line_end(["::"], :line_start),
  to_line_end(["REM", "Rem", "rem", "@REM", "@Rem", "@rem"], :first_word),
])

const c_syntax = Syntax([c_comments, strings])

const cmake_syntax = Syntax([between(:block_comment, "#[[", "]]"), to_line_end(["#"]), strings])

const cobol_syntax =
  Syntax([to_line_end(["*>"]), to_line_end(["*", "/"], :first_column), raw_strings])

const cpp_syntax = Syntax([c_comments, between(:long_raw_string, `R"(`, `)"`), strings])

const csharp_syntax = Syntax([
  c_comments,
  quoted(:long_raw_string, [`"""`]),
  between(:verbatim_string, `@"`, `"`),
  between(:verbatim_string, `@$"`, `"`),
  strings,
])

const css_syntax = Syntax([c_block, strings, bare_address])

const dart_syntax = Syntax([
  nested_c_comments,
  triple_quotes.flat_map(quotes => between(:long_raw_string, "r{quotes}", quotes)),
  between(:raw_string, `r"`, `"`),
  between(:raw_string, "r'", "'"),
  with_holes(quoted(:long_string, triple_quotes) + strings),
])

const fortran_syntax = Syntax([to_line_end(["!"]), raw_strings])

const fortran_77_syntax =
  Syntax([to_line_end(["C", "c", "*"], :first_column), to_line_end(["!"]), raw_strings])

const go_syntax = Syntax([c_comments, quoted(:long_raw_string, ["`"]), strings])

const groovy_syntax = Syntax([
  c_comments,
  with_holes(quoted(:long_string, [`"""`]) + quoted(:string, [`"`])),
  quoted(:long_string, ["'''"]),
  quoted(:string, ["'"]),
])

const hash_syntax = Syntax([to_line_end(["#"]), strings])

const html_syntax =
  Syntax([between(:block_comment, "<!--", "-->", :markup), between(:block_comment, "<%--", "--%>")])

const java_syntax = Syntax([c_comments, quoted(:long_string, [`"""`]), strings])
const javascript_syntax = Syntax([page_comments, javascript_strings])
const jcl_syntax = Syntax([to_line_end(["//*"], :first_column)])

const kotlin_syntax =
  Syntax([nested_c_comments, with_holes(quoted(:long_raw_string, [`"""`]) + strings)])

const lua_syntax = Syntax([
  between(:block_comment, "--[[", "]]"),
  to_line_end(["--"]),
  between(:long_raw_string, "[[", "]]"),
  strings,
])

const pascal_syntax = Syntax([
  between(:raw_string, `{$`, `}`),  // A compiler directive is code.
  between(:block_comment, `{`, `}`),
  between(:block_comment, "(*", "*)"),
  to_line_end(["//"]),
  quoted(:raw_string, ["'"]),
])

const perl_syntax =
  Syntax([to_line_end(["#"], :word_start), between(:document, "=", "=cut", :command), strings])

const php_syntax = Syntax([
  between(:raw_string, "#[", "]"),  // An attribute is code.
  to_line_end(["#"]),
  page_comments,
  strings,
])

const pli_syntax = Syntax([c_block, raw_strings])

const powershell_syntax =
  Syntax([between(:block_comment, "<#", "#>"), to_line_end(["#"], :word_start), raw_strings])

const python_syntax = Syntax([
  to_line_end(["#"]),
  doc_strings(:doc_string, triple_quotes),
  doc_strings(:short_doc_string, [`"`, "'"]),
  quoted(:long_string, triple_quotes),
  strings,
])

fn doc_strings(span: markers.Span, quotes: [markers.Opening]) -> List<markers.Marker> {
  ["", "r", "R", "u", "U"].flat_map(prefix => {
    quotes.flat_map(quote => between(span, "{prefix}{quote}", quote, :statement_start))
  })
}

const rexx_syntax = Syntax([between(:nested_comment, "/*", "*/"), raw_strings])

const ruby_syntax = Syntax([
  between(:raw_string, `#{`, `}`),  // An interpolation in a here document is code.
  to_line_end(["#"]),
  between(:document, "=begin", "=end", :first_column),
  strings,
])

// An apostrophe may begin a lifetime, so only the characters that hold a quote are marked.
const rust_syntax = Syntax([
  nested_c_comments,
  between(:raw_string, `'"`, "'"),
  between(:raw_string, `'\"`, "'"),
  between(:long_raw_string, `r#"`, `"#`),
  between(:long_raw_string, `r"`, `"`),
  quoted(:long_string, [`"`]),
])

const scala_syntax = Syntax([nested_c_comments, quoted(:long_raw_string, [`"""`]), strings])
const scss_syntax = Syntax([c_comments, strings, bare_address])

const shell_syntax =
  Syntax([to_line_end(["#"], :word_start), quoted(:string, [`"`]), quoted(:raw_string, ["'"])])

const sql_syntax = Syntax([to_line_end(["--"]), c_block, raw_strings])

const swift_syntax =
  Syntax([nested_c_comments, quoted(:long_string, [`"""`]), quoted(:string, [`"`])])

const vue_syntax =
  Syntax([between(:block_comment, "<!--", "-->"), page_comments, javascript_strings])

const by_name = index_by(language => language.names)
const by_interpreter = index_by(language => language.interpreters)

fn index_by(column: fn(Language) -> Str) -> Map<Text, Language> {
  var index = Map<Text, Language>()
  for language in Language.all {
    for word in column(language).words() { index[word] = language }
  }

  index
}

// Returns the language that a file's name shows, whatever its case.
pub fn of_name(file_name: Str) -> Language? {
  name = file_name.lower_ascii()
  if by_name.get(name) is some(language) { return language }
  by_name.get(name[try name.find_last('.')..])
}

// Returns the language that a script's first line names, as in "#!/usr/bin/env python3".
pub fn of_script(start: [u8]) -> Language? {
  lines = encoding.split_lines(start)
  first_line = try lines.first()
  command = try (try first_line.strip_prefix("#!")).utf8()
  for word in command.words() {
    program = word.split('/').last() else continue
    if by_interpreter.get(program.trim_chars(version_characters)) is some(found) { return found }
  }

  none
}

const version_characters = ascii_set("0123456789.")
