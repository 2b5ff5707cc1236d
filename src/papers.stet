// A bundle of documents, whether it's an original or an export.
import json { Json }

pub data Document is Json { title: Text, text: Text }
pub data Bundle is Json { title: Text, documents: List<Document> }

pub type Field = title | text

// One of a bundle's texts. Documents count from 1, and document 0 is the bundle's own title.
pub data Passage { document: Size, field: Field }

pub const bundle_title = Passage { document: 0, field: :title }

// `at` is a position in a bundle's list of documents.
pub fn title_of(at: Size) -> Passage { Passage { document: at + 1, field: :title } }

pub fn text_of(at: Size) -> Passage { Passage { document: at + 1, field: :text } }

pub fn Bundle.passages(self) -> List<(Passage, Str)> {
  var all: List<(Passage, Str)> = [(bundle_title, @title[..])]
  for at, document in @documents {
    all.push((title_of(at), document.title[..]))
    all.push((text_of(at), document.text[..]))
  }

  all
}
