// The routes by which counsel reads and approves an export, and staff fetch it.
import error
import json { Json }
import server/http { Created, Reply, Request, Response }
import server/verbs { Verbs }
import ./access { Counsel, Officer }
import ./exports { Draft, PublishedOrder }
import ./exposure
import ./papers { Bundle }
import ./state { database, Release, State }

pub fn add_routes(edit router: http.Router<Text>) {
  router.read("GET /bundles/:id/draft", show_draft)
  router.write("POST /bundles/:id/releases", approve)
  router.read("GET /bundles/:id/releases", list)
  router.read("GET /bundles/:id/export", show_export)
}

fn draft_of(state: State, id: Str) -> Draft {
  // It cites just the saved orders that name someone whom it shows, each once, lowest id first.
  claim if succeeds {
    exports.cites_just(result.orders, state.orders.entries(), result.shown)
  }

  claim if succeeds {
    every j, it in result.orders {
      every i in 0..j { result.orders[i].id < it.id }
    }
  }

  original = state.original(id)
  Draft(
    state.reviewer(),
    original,
    state.decisions_on(id),
    state.orders.all().to_list(),
    state.decisions_on_references(),
  )
}

data DraftView is Json {
  queued: Int,
  orders: List<PublishedOrder>,
  fingerprint: Text,
  draft: Bundle,
}

fn show_draft(_: Officer, request: Request, id: Str) -> DraftView {
  database.read(request, state => {
    draft = draft_of(state, id)
    DraftView {
      queued: draft.queued,
      orders: exports.published(draft.orders),
      fingerprint: draft.fingerprint(),
      draft: draft.export.bundle,
    }
  })
}

data Approval is Json { fingerprint: Text }
data ReleaseView is Json { release: Int, fingerprint: Text, approved_by: Text, approved_at: Moment }

fn view(number: Int, release: Release) -> ReleaseView {
  ReleaseView {
    release: number,
    fingerprint: release.fingerprint,
    approved_by: release.by,
    approved_at: release.at,
  }
}

fn refuse(refusal: exports.Refusal) -> error.Error {
  match refusal {
    :unresolved => error.conflict("Some mentions are still queued.", code: "unresolved")
    :changed => error.conflict("The draft has changed. Read it again.", code: "draft_changed")
  }
}

// How many decisions there are on a bundle, and on the orders that its draft cites.
fn count_decisions(state: State, id: Str, draft: Draft) -> Int {
  state.decisions.count_under(id) + draft.orders.sum(it => state.order_decisions.count_under(it.id))
}

// The draft is made before the change, so that other writers don't wait for it. An order that's
// saved in between wouldn't list this release or be cited by it, so the change checks that the
// draft is still right.
fn approve(counsel: Counsel, request: Request, id: Str, approval: Approval) -> Response {
  (draft, people, decision_count, last_order) = database.read(request, state => {
    made = draft_of(state, id)
    count = count_decisions(state, id, made)
    (made, state.people.all().to_map(), count, state.orders.size())
  })

  database.write(request, counsel.caller, (state, tx) => {
    if state.people.all().to_map() != people
        or count_decisions(state, id, draft) != decision_count {
      fail refuse(:changed)
    }

    // An order about someone who was already protected leaves the register as it was.
    new_orders = state.orders.all().after(last_order).values()
    if new_orders.any(order => exports.is_cited(order, draft.shown)) { fail refuse(:changed) }

    export = draft.approve(approval.fingerprint) catch refusal { fail refuse(refusal) }
    latest = state.releases.count_under(id)
    if state.releases.get((id, latest)) is some(it)
        and it.export == export
        and it.orders == draft.orders {
      fail error.conflict("That's already the latest release.", code: "already_released")
    }

    release = Release {
      export,
      fingerprint: approval.fingerprint,
      by: tx.user_id,
      at: tx.now,
      orders: draft.orders,
    }

    reply = Created(view(latest + 1, release)).respond()
    state.releases.insert((id, latest + 1), release)
    tx.log_after_commit("{tx.user_id} approved a release of bundle {id}")
    reply
  })
}

data Releases is Json { releases: List<ReleaseView> }

fn list(_: Officer, request: Request, id: Str) -> Releases {
  database.read(request, state => {
    if not state.submissions.has(id) { fail error.not_found() }
    Releases { releases: state.releases.all().under(id).map(row => view(row.key().1, row.value())) }
  })
}

data ExportView is Json {
  release: Int,
  title: Text,
  documents: List<papers.Document>,
  orders: List<PublishedOrder>,
}

// Only the latest release is given out, since the earlier ones are what it replaced. It's
// searched again each time, since the register may have changed.
fn export_of(state: State, id: Str) -> ExportView {
  spec latest = state.releases.row((id, state.releases.count_under(id)))
  claim succeeds
    == (state.submissions.row(id) is some(submission)
      and latest is some(it)
      and exposure.find_in_references(state.reviewer(), it.orders, state.decisions_on_references())
        .is_empty()
      and exposure.find(state.reviewer(), submission.bundle, state.decisions_on(id), it.export)
        .is_empty())

  claim if succeeds and latest is some(it) {
    result.title == it.export.bundle.title
      and result.documents == it.export.bundle.documents
      and result.orders.map(order => (order.id, order.reference))
        == it.orders.map(order => (order.id, order.reference))
  }

  if not state.submissions.has(id) { fail error.not_found() }
  number = state.releases.count_under(id)
  release = state.releases.get((id, number))
    else fail error.conflict("Counsel hasn't approved this bundle.", code: "not_approved")

  listed = release.listed_lines(
    state.reviewer(),
    state.original(id),
    state.decisions_on(id),
    state.decisions_on_references(),
  )

  if not listed.is_empty() {
    fail error.conflict(
      "This release may show a protected name or the wrong pseudonym. See /replacements.",
      code: "needs_replacement",
    )
  }

  Bundle { title, documents } = release.export.bundle
  ExportView { release: number, title, documents, orders: exports.published(release.orders) }
}

fn show_export(_: Officer, request: Request, id: Str) -> ExportView {
  database.read(request, state => export_of(state, id))
}
