// Recognizes outside code that was bundled with the delivery.
import ./entries { Entry, file_name, folders_above, printable }
import ./source { HeaderLine }

// A name in lower case matches in any case. "Pods" only matches as it's spelled.
const folder_names: List<Text> = [
  "vendor", "vendored", "_vendor", "third_party", "third-party", "thirdparty", "3rdparty",
  "3rd_party", "3rd-party", "node_modules", "bower_components", "site-packages", "dist-packages",
  "Pods", "Carthage",
]

// Libraries that are often dropped in as a single file, and what their headers say.
table Banner  | title: Str            | phrase: Str {
  angular     | "AngularJS"           | "@license AngularJS"
  bootstrap   | "Bootstrap"           | "(https://getbootstrap.com"
  cjson       | "cJSON"               | "Dave Gamble and cJSON contributors"
  jquery      | "jQuery"              | "jQuery JavaScript Library v"
  jquery_ui   | "jQuery UI"           | "jQuery UI - v"
  lodash      | "Lodash"              | "Lodash <https://lodash.com/>"
  modern_json | "JSON for Modern C++" | "|  JSON for Modern C++"
  moment      | "Moment.js"           | "! moment.js"
  normalize   | "normalize.css"       | "! normalize.css v"
  react       | "React"               | "@license React"
  sqlite      | "SQLite"              | "amalgamation of many separate C source files from SQLite"
}

// The folders that have an open-source license of their own, each with the reason to report.
pub type Libraries { licensed: Map<List<u8>, Text> }

// A license that covers all of the delivery's source is the supplier's own, and marks no library.
pub fn Libraries.find(all: [Entry]) -> Libraries {
  claim every folder: List<u8> {
    result.licensed.has(folder) == (has_license(folder, all) and not holds_all_source(folder, all))
  }

  var licensed = Map<List<u8>, Text>()
  for at, entry in all {
    invariant every each: List<u8> {
      licensed.has(each) == (has_license(each, all[..at]) and not holds_all_source(each, all))
    }

    :omitted(:license(license)) = entry.content else continue
    (folder, some(name)) = entry.path.cut_last('/') else continue
    if not holds_all_source(folder, all) {
      licensed[folder] =
        "in {printable(folder)}/, whose {printable(name)} is the {license.title} license"
    }
  }

  Libraries { licensed }
}

spec fn has_license(folder: [u8], all: [Entry]) -> Bool {
  any entry in all {
    entry.content is :omitted(:license(_))
      and entry.path.cut_last('/') is (above, some(_))
      and above == folder
  }
}

fn holds_all_source(folder: [u8], all: [Entry]) -> Bool {
  prefix = concat([folder, "/"])
  all.all(entry => entry.content is not :source(_) or entry.path.starts_with(prefix))
}

// Returns why the file is taken to be outside code, or none if it isn't. The signs of the path's
// first `cleared` levels are ignored.
pub fn Libraries.reason(self, path: [u8], header: [HeaderLine], cleared: Size = 0) -> Text? {
  folders = folders_above(path)
  if cleared > folders.size { return none }

  for level in cleared..folders.size {
    if @folder_sign(folders[level]) is some(reason) { return reason }
  }

  banner_sign(header)
}

// The sign at one level of a file's path. The levels are its folders, and then the file itself.
pub spec fn Libraries.sign_at(self, folders: [[u8]], header: [HeaderLine], level: Int) -> Text? {
  if folders.get(level) is some(folder) { @folder_sign(folder) } else { banner_sign(header) }
}

fn Libraries.folder_sign(self, folder: [u8]) -> Text? {
  if file_name(folder).utf8() is some(name)
      and (folder_names.has(name) or folder_names.has(name.lower_ascii())) {
    return "in {printable(folder)}/, a folder for outside code"
  }

  @licensed.get(folder)
}

fn banner_sign(header: [HeaderLine]) -> Text? {
  banner = try Banner.all.first_where(each => header.any(line => line.text.contains(each.phrase)))
  "the header is that of {banner.title}"
}

// Whatever is added to a delivery, and however its code is read, its bundled files stay bundled.
pub proof fn stays_bundled(
  before: [Entry],
  after: [Entry],
  path: [u8],
  header: [HeaderLine],
  cleared: Size,
) {
  require every entry in before {
    any other in after {
      other.path == entry.path
        and (other.content == entry.content
          or (other.content is :source(_) and entry.content is :source(_)))
    }
  }

  claim if Libraries.find(before).reason(path, header, cleared) is not none {
    Libraries.find(after).reason(path, header, cleared) is not none
  }
}
