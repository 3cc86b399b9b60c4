test "a generator's notice is quoted" {
  notice = each(
    "Code generated by protoc-gen-go. DO NOT EDIT.",
    "This file was generated by the JavaTM Architecture for XML Binding",
    "THIS CLASS HAS BEEN AUTO-GENERATED",
    "@generated",
    "generated by stringer",
  )

  expect reason("a.java", ["Copyright 2020.", "* {notice}"]) == "the header says \"{notice}\""
}

expect reason("a.cs", ["<auto-generated>"]) is not none
expect reason("a.c", ["Tables were generated for you.", "Do not edit."]) is not none

test "talk of generating isn't a notice" {
  header: List<Text> = each(
    ["The key is generated by the database."],
    ["Checks the statements that are", "generated by the night run."],
    ["Do not edit without asking Ann."],
    ["TODO Auto-generated method stub"],
    ["Auto-generated method stub"],
  )

  expect reason("a.java", header) is none
}

expect reason("ui/Form.Designer.cs", []) == "the name ends in .designer.cs"
expect reason("a/Generated/b/c.cs", []) == "in a/Generated/, a folder for generated code"
expect reason(each("generated", "regenerated/a.c", "admin.js"), []) is none
