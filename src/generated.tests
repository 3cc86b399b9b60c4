// The third sign, a notice, is tested in notices.tests.
expect reason("ui/Form.Designer.cs", []) == "the name ends in .designer.cs"
expect reason("a/Generated/b/c.cs", []) == "in a/Generated/, a folder for generated code"
expect reason(each("generated", "regenerated/a.c", "admin.js"), []) is none
