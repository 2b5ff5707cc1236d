// The routes for original documents.
import error
import json { Json }
import server/http { Created, Reply, Request, Response }
import server/verbs { Verbs }
import ./access { Officer }
import ./layout { Location }
import ./paging { PageQuery }
import ./papers { Bundle, Document, Passage }
import ./register
import ./state { database, Submission }

pub fn add_routes(edit router: http.Router<Text>) {
  router.read("GET /bundles", list)
  router.read("GET /bundles/:id", show)
  router.with(http.Options { max_body: 8_000_000 }, group => group.write("POST /bundles", submit))
}

type Title = Text where 1 <= it.size <= 1_000
type Body = Text where it.size <= 2_000_000
data NewDocument is Json { title: Title, text: Body }
type NewDocuments = List<NewDocument> where 1 <= it.size <= 1_000
data NewBundle is Json { title: Title, documents: NewDocuments, quotes_pseudonyms: Bool = false }

data Summary is Json {
  id: Text,
  title: Text,
  documents: Size,
  submitted_by: Text,
  submitted_at: Moment,
}

fn summary(id: Str, submission: Submission) -> Summary {
  Summary {
    id,
    title: submission.bundle.title,
    documents: submission.bundle.documents.size,
    submitted_by: submission.by,
    submitted_at: submission.at,
  }
}

// Another inquiry's "[W1]" would be exported as it is, and taken for this commission's.
fn refuse_pseudonyms(bundle: Bundle) {
  for (passage, text) in bundle.passages() {
    at = register.find_pseudonym(text) else continue
    Location { page, line } = Location {}.after(text[..at])
    Passage { document, field } = passage
    fail error.bad_request(
      "A pseudonym needs quotes_pseudonyms: {field} of document {document}, page {page}, line {line}."
    )
  }
}

fn submit(officer: Officer, request: Request, new: NewBundle) -> Response {
  documents = new.documents.map(it => Document { title: it.title, text: it.text })
  bundle = Bundle { title: new.title, documents }
  database.write(request, officer.caller, (state, tx) => {
    // This is inside the change, so that a retry of a bundle that's already saved gets its reply.
    if not new.quotes_pseudonyms { refuse_pseudonyms(bundle) }

    id = tx.new_id()
    submission = Submission { bundle, by: tx.user_id, at: tx.now }
    reply = Created(summary(id, submission)).respond()
    state.submissions.insert(id, submission)
    reply
  })
}

data Summaries is Json { bundles: List<Summary>, next: Text? }

fn list(_: Officer, request: Request, query: PageQuery) -> Summaries {
  database.read(request, state => {
    page = state.submissions.all().page(query.from, query.limit, (id, row) => summary(id, row))
    Summaries { bundles: page.items, next: page.next }
  })
}

fn show(_: Officer, request: Request, id: Str) -> Bundle {
  database.read(request, state => state.original(id))
}
