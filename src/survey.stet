// Decides what becomes of each entry in the delivery.
import ./bundled { Libraries }
import ./entries { Entry, Omission }
import ./generated
import ./ledger { Row, Verdict }
import ./source { Source }

pub data Omitted { path: Text, omission: Omission }

pub data Survey { rows: List<Row> = [], omitted: List<Omitted> = [] }

pub fn Survey.new(all: [Entry]) -> Survey {
  // Each entry is either counted in a row or listed as left out.
  claim result.rows.size + result.omitted.size == all.size

  libraries = Libraries.find(all)
  var survey = Survey {}
  for entry in all {
    path = entry.path
    match entry.content {
      :omitted(omission) => survey.omitted.push(Omitted { path, omission })
      :source(source) => survey.rows.push(Row {
        path,
        language: source.language,
        blank: source.blank,
        comment: source.comment,
        code: source.code.size,
        verdict: origin(path, source, libraries),
      })
    }
  }

  survey
}

fn origin(path: Str, source: Source, libraries: Libraries) -> Verdict {
  if generated.reason(path, source.header) is some(reason) { return :generated(reason) }
  if libraries.reason(path, source.header) is some(reason) { return :bundled(reason) }
  :original
}

pub fn Survey.unreadable_count(self) -> Size {
  @omitted.count(each => each.omission is :unreadable(_))
}
