// Reads the delivered tree. It's walked and opened through a handle to its top, so no symbolic link
// is followed, even one that's planted during the survey.
import cores
import file_details
import file_trees
import io
import system
import unix
import ./customers { Customers }
import ./encoding
import ./entries { Content, Entry, FileId, Omission, file_name, printable }
import ./languages { Language }
import ./licenses
import ./source { Source }

const history_folders: List<Text> = [".git", ".hg", ".svn", ".bzr"]

// Enough for a #! line, since Linux reads no more of one.
const start_size = 256

// A name that the walk came to. Regular files are read afterward, on all cores.
data Found { path: List<u8>, kind: Kind }

type Kind = file(FileId) | omitted(Omission)

// Returns an entry for everything but the folders that were entered, in the order of the walk.
// Fails only if the top can't be opened.
pub fn read(top: Path, named: Customers = customers.nobody) -> List<Entry> {
  folder = io.Folder.open_to_read(top)
  cores.map(walk(folder), found => read_entry(folder, found, named))
}

fn read_entry(folder: io.Folder, found: Found, named: Customers) -> Entry {
  path = if found.path.is_empty() { ".".bytes } else { found.path[..] }
  match found.kind {
    :omitted(omission) => Entry { path, content: :omitted(omission) }
    :file(id) => {
      content = read_file(folder, path, id, named) catch e {
        return Entry { path, content: :omitted(unreadable(e.reason)) }
      }

      Entry { path, content, file: id }
    }
  }
}

fn id_of(metadata: unix.Metadata) -> FileId {
  FileId { device: metadata.device, inode: metadata.inode }
}

fn unreadable(cause: system.FsError) -> Omission { :unreadable("{cause}") }

fn walk(folder: io.Folder) -> List<Found> {
  var found = List<Found>()
  file_trees.walk_in(folder, entry => {
    kind = kind_of(entry) catch e { Kind.omitted(unreadable(e.reason)) }
    if kind is some(known) {
      found.push(Found { path: entry.relative_path, kind: known })
      :skip
    } else {
      :enter
    }
  })

  found
}

// Returns none for a folder that's part of the survey.
fn kind_of(entry: file_trees.WalkEntry) -> Kind? {
  match entry.event {
    :leaving(..) => none
    :failed(cause) => :omitted(unreadable(cause))
    :found(:folder) if history_folders.any(name => name.bytes == entry.name) => :omitted(:history)
    :found(:folder) => none
    :found(:link) => :omitted(:symbolic_link(printable(file_trees.link_target_of(entry))))
    :found(:file | :unknown) => {
      metadata = file_trees.metadata_of(entry) else return :omitted(unreadable(:missing))
      :file(id_of(metadata))
    }
    :found(:pipe | :socket | :char_device | :block_device) => :omitted(:special)
  }
}

fn read_file(folder: io.Folder, path: [u8], id: FileId, named: Customers) -> Content {
  name = system.decode_file_name(file_name(path))
  named_language = languages.of_name(name)
  may_be_license = licenses.is_license_name(name)
  if named_language is none and name.has('.') and not may_be_license {
    return :omitted(:unrecognized)
  }

  file = folder.open(system.decode_file_name(path))
  if id_of(file_details.metadata_of(file)) != id { fail file.error(:changed) }

  var start = List<u8>()
  file.read_with(max_bytes: start_size, chunk => start.extend(chunk))
  language = named_language else script_language(file, start)
  if language is none and not may_be_license { return :omitted(:unrecognized) }

  text = read_text(file, start) catch Binary(_) { return :omitted(:binary) }
  if encoding.is_ebcdic(text) { return :omitted(:unreadable("it seems to be in EBCDIC")) }
  if language is some(known) {
    return :source(Source(known, encoding.split_lines(text), named))
  }

  :omitted(if licenses.identify(text) is some(license) { :license(license) } else { :unrecognized })
}

// Only the whole file shows whether a NEL ends its #! line.
fn script_language(file: io.File, start: [u8]) -> Language? {
  if start.starts_with("#!") and encoding.may_have_nel_endings(start) {
    return languages.of_script(read_text(file, start) catch Binary(_) { copy start })
  }

  languages.of_script(start)
}

type Binary {}

// Stops at the first NUL, so that a huge binary or sparse file isn't read into memory.
fn read_text(file: io.File, start: [u8]) -> List<u8> {
  var bytes = List<u8>()
  file.fail_if_changed(() => {
    file.read_with(chunk => {
      if encoding.is_binary(start, chunk) { fail Binary {} }
      bytes.extend(chunk)
    })
  })

  encoding.decode(bytes)
}
