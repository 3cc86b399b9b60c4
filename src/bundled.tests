import ./source { Source }

fn libraries(sources: [Str], licenses: [Str]) -> Libraries {
  Libraries.find(
    sources.map(path => Entry { path: path.bytes, content: :source(Source(:c, [])) })
      + licenses.map(path => Entry { path: path.bytes, content: :omitted(:license(:mit)) })
  )
}

test "the outermost folder for outside code is the reason" {
  plain = libraries([], [])
  expect plain.reason("ui/node_modules/a/Vendor/b.js", [])
    == "in ui/node_modules/, a folder for outside code"
  expect plain.reason(each("Vendor/a.c", "ios/Pods/a.m"), []) is not none
  expect plain.reason(each("vendor", "vendor.c", "vendors/a.c", "pods/a.go"), []) is none
}

test "a folder with its own license is a library" {
  found = libraries(["lib/zip/src/a.c", "lib/zipper/a.c"], ["lib/zip/LICENSE"])
  expect found.reason("lib/zip/src/a.c", []) == "in lib/zip/, whose LICENSE is the MIT license"
  expect found.reason("lib/zipper/a.c", []) is none
}

test "a license over all of the source is the supplier's" {
  found = libraries(["pay-1.0/a.c", "pay-1.0/b/c.c"], ["LICENSE", "pay-1.0/LICENSE"])
  expect found.reason("pay-1.0/a.c", []) is none
}

test "a well-known library is recognized anywhere" {
  plain = libraries([], [])
  expect plain.reason("js/a.js", [HeaderLine { text: "* jQuery JavaScript Library v3.7.1" }])
    == "the header is that of jQuery"
  expect plain.reason("js/a.js", [HeaderLine { text: "Needs jQuery." }]) is none
}
