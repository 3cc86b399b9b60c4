// Follows where a page's scripts, styles and server code begin and end.
import ./lookahead { Lookahead }

// No other byte begins or ends anything.
pub const delimiters = ascii_set(`<>"'`)

type Element = script | style

// Where the page has got to in an element. An attribute's value ends with the quote that began it.
type Part = start_tag | value(quote: u8) | content

pub type Page {
  element: Element? = none,
  part: Part = :content,
  is_in_server_code: Bool = false,  // between <% and %>, which may be inside an element
  lookahead: Lookahead = Lookahead(),
}

pub fn Page.new() -> Page { Page {} }

pub fn Page.is_in_markup(self) -> Bool { @element is none and not @is_in_server_code }

// Takes in a delimiter that's outside any comment. `below` is the rest of the file.
pub fn Page.read(edit self, line: [u8], at: Size, below: [[u8]]) {
  (before, byte, after) = (line[..at], line[at], line[at + 1..])
  if @is_in_server_code {
    if byte == '>' and before.ends_with("%") and not before.ends_with("<%") {
      @is_in_server_code = false
    }
  } else if byte == '<' {
    @begin_tag(after, below)
  } else {
    match (@part, byte) {
      (:start_tag, '"' | '\'') => @part = :value(byte)
      (:start_tag, '>') => if before.ends_with("/") { @end_element() } else { @part = :content }
      (:value(quote), _) if byte == quote => @part = :start_tag
      else => {}
    }
  }
}

// An end tag counts even in a value, so that a stray quote misleads no further than its element.
fn Page.begin_tag(edit self, tag: [u8], below: [[u8]]) {
  if tag.strip_prefix("%") is some(code) {
    @is_in_server_code = @lookahead.finds("%>", code, below)
  } else if @element is some(open) {
    if tag.strip_prefix("/") is some(name) and element_named(name) == open { @end_element() }
  } else if element_named(tag) is some(element) {
    @element = element
    @part = :start_tag
  }
}

fn Page.end_element(edit self) {
  @element = none
  @part = :content
}

// Returns the element whose whole name the text begins with, in any case.
fn element_named(text: [u8]) -> Element? {
  for element in Element.all {
    if text.starts_with_no_case_ascii(element.name) {
      next = text.get(element.name.size) else return element
      if next.is_space() or next is '>' | '/' | '<' { return element }
    }
  }

  none
}
