// A bundle of documents, whether it's an original or an export.
import json { Json }

pub data Document is Json { title: Text, text: Text }
pub data Bundle is Json { title: Text, documents: List<Document> }

pub type Field = title | text

// One of a bundle's texts. Documents count from 1, and document 0 is the bundle's own title.
pub data Passage { document: Size, field: Field }

pub const bundle_title = Passage { document: 0, field: :title }

// Document 0 has no text, so this stands for the references of the orders that a bundle cites.
pub const references = Passage { document: 0, field: :text }

// `at` is a position in a bundle's list of documents.
pub fn title_of(at: Size) -> Passage { Passage { document: at + 1, field: :title } }

pub fn text_of(at: Size) -> Passage { Passage { document: at + 1, field: :text } }

pub spec fn Bundle.text_at(self, passage: Passage) -> Text? {
  if passage == bundle_title { return @title }
  document = try @documents.get(passage.document - 1)
  if passage.field is :title { document.title } else { document.text }
}

// Where a passage comes in `Bundle.passages`.
pub spec fn Passage.position(self) -> Int {
  if @field is :text { 2 * @document } else { max(2 * @document - 1, 0) }
}

pub fn Bundle.passages(self) -> List<(Passage, Str)> {
  claim result.size == 1 + 2 * @documents.size
  claim every at, it in result {
    it.0.position() == at and @text_at(it.0) is some(text) and text == it.1
  }

  claim every passage: Passage {
    if @text_at(passage) is not none { result.get(passage.position())?.0 == passage }
  }

  var all: List<(Passage, Str)> = [(bundle_title, @title[..])]
  for at, document in @documents {
    all.push((title_of(at), document.title[..]))
    all.push((text_of(at), document.text[..]))
  }

  all
}
