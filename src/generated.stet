// Recognizes files that a program wrote, by three signs: a notice, the file's name, or a folder's.
import ./entries { folders_above, file_name, printable }
import ./notices
import ./source { HeaderLine }

const name_endings: List<Text> = [
  ".min.js", ".min.css", ".bundle.js", ".pb.go", ".pb.cc", ".pb.h", "_pb2.py", "_pb2_grpc.py",
  ".designer.cs", ".designer.vb", ".g.cs", ".generated.cs", ".generated.ts", ".g.dart",
  ".freezed.dart", ".tab.c", ".tab.h", ".yy.c",
]

const folder_names: List<Text> = [
  "generated", "__generated__", "generated-sources", "generated-test-sources",
]

// Returns why the file is taken to be generated, or none if it isn't.
pub fn reason(path: [u8], header: [HeaderLine]) -> Text? {
  if notices.find(header) is some(line) { return "the header says \"{printable(line)}\"" }

  name = file_name(path).lower_ascii()
  if name_endings.first_where(ending => name.ends_with(ending)) is some(ending) {
    return "the name ends in {ending}"
  }

  folder = try folders_above(path).first_where(each => {
    folder_names.any(known => file_name(each).equals_no_case_ascii(known))
  })

  "in {printable(folder)}/, a folder for generated code"
}
