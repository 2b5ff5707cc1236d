// A bundle of documents, whether it's an original or an export.
import json { Json }

pub data Document is Json { title: Text, text: Text }
pub data Bundle is Json { title: Text, documents: List<Document> }
