// The orders that a draft and an export cite, as the server's routes give them.
import json
import tasks
import server/scenarios { TestClient }
import ./papers { Bundle, Document }
import ./scenes {
  approval, approve, assign, assign_each, bundle_of, counsel, drafted, exported, first_queued,
  officer, order, quoting, register, register_with, restart, submit, submit_json, with_server,
}

// Starts with four protected people, of whom only Helen has no order.
fn with_orders(scene: fn(TestClient)) {
  with_server(() => {
    cass = counsel()
    for name in ["Daniel Kowalski", "Irena Papas"] { _ = register(cass, name, protected: false) }
    _ = register_with(cass, "Noel Tran", ["14 Wattle St"], protected: false)
    _ = register(cass, "Helen Okafor")
    _ = order(cass, [2], "Direction 3")
    _ = order(cass, [1, 2], "Direction 7")
    _ = order(cass, [3], "Direction 9")
    scene(cass)
  })
}

const first = `{"id":1,"reference":"Direction 3"}`
const second = `{"id":2,"reference":"Direction 7"}`
const third = `{"id":3,"reference":"Direction 9"}`

fn cited(client: TestClient, path: Str) -> Text { client.get(path).json_at("orders") }

test "each order behind a pseudonym is cited once, lowest id first" with scenarios {
  with_orders(cass => {
    path = submit(cass, ["Daniel Kowalski met Irena Papas."])
    expect drafted(cass, path) == "[W1] met [W2]."
    expect cited(cass, "{path}/draft") == "[{first},{second}]"
    _ = approve(cass, path)
    expect cited(cass, "{path}/export") == "[{first},{second}]"
  })
}

test "a mention cites the orders of whoever counsel says that it is" with scenarios {
  with_orders(cass => {
    path = submit(cass, ["Daniel Kowalski rang."])
    expect cited(cass, "{path}/draft") == "[{second}]"

    mention = cass.get("{path}/mentions").text_at("mentions.0.id")
    _ = assign(cass, path, mention, none)
    expect cited(cass, "{path}/draft") == "[]"
    _ = assign(cass, path, mention, 3)
    expect cited(cass, "{path}/draft") == "[{third}]"
  })
}

test "a pseudonym in either kind of title cites its order" with scenarios {
  (outer, inner) = each(("Statement of Noel Tran", "Notes"), ("Notes", "Statement of Noel Tran"))
  with_orders(cass => {
    documents = [Document { title: inner, text: "Nothing happened." }]
    path = submit_json(cass, json.encode(Bundle { title: outer, documents }))
    expect cited(cass, "{path}/draft") == "[{third}]"
  })
}

test "a quoted pseudonym, a queued mention and a hidden detail cite nothing" with scenarios {
  with_orders(cass => {
    path = submit_json(cass, quoting(bundle_of(["[W1] saw Irena at 14 Wattle St."])))
    expect drafted(cass, path) == "[W1] saw [?] at [REDACTED]."
    expect cited(cass, "{path}/draft") == "[]"

    _ = assign(cass, path, first_queued(cass, path), 2)
    expect cited(cass, "{path}/draft") == "[{first},{second}]"
  })
}

test "a reference is cited without any protected name or detail" with scenarios {
  (recorded, published) = each(
    ("Direction 12 (Helen Okafor)", "Direction 12 ([REDACTED])"),
    ("Re D. Kowalski's evidence", "Re [REDACTED]'s evidence"),
    ("Okafor Direction 2, about Irena", "[REDACTED] Direction 2, about [REDACTED]"),
    ("Direction on 14 Wattle St", "Direction on [REDACTED]"),
    ("Re Helen\nOkafor", "Re \n[REDACTED]"),
    ("Bo Lee's direction on [W1]", "Bo Lee's direction on [W1]"),
  )

  with_orders(cass => {
    _ = register(cass, "Bo Lee", protected: false)
    _ = order(cass, [4], recorded)
    path = submit(cass, ["Helen Okafor rang."])
    expected = "[{json.object().put("id", 4).put("reference", published).finish()}]"
    expect cited(cass, "{path}/draft") == expected
    expect cass.get("{path}/draft").int_at("queued") == 0
    _ = approve(cass, path)
    expect cited(cass, "{path}/export") == expected
  })
}

test "a reference's mentions are shown as a bundle's would be, though each is cited as hidden"
    with scenarios {
  with_server(() => {
    (cass, reference) = (counsel(), "Re Daniel Kowalski and Kowalski")
    _ = register(cass, "Daniel Kowalski")
    _ = order(cass, [1], reference)
    found = cass.get("/orders/1/mentions")
    expect found.int_at("total") == 2 and found.text_at("mentions.0.pseudonym") == "[W1]"
    for at, status in ["replaced", "queued"] {
      expect found.int_at("mentions.{at}.document") == 0
      expect found.text_at("mentions.{at}.field") == "text"
      expect found.text_at("mentions.{at}.status") == status
    }

    draft = cass.get("{submit(cass, ["Daniel Kowalski rang."])}/draft")
    expect draft.int_at("queued") == 0
    expect draft.json_at("orders") == `[{"id":1,"reference":"Re [REDACTED] and [REDACTED]"}]`
    expect cass.get("/orders").text_at("orders.0.reference") == reference
  })
}

test "a later order withholds nothing, but may be cited by a new release" with scenarios {
  with_orders(cass => {
    path = submit(cass, ["Helen Okafor rang."])
    earlier = approval(cass, path)
    expect cass.post("{path}/releases", earlier).int_at("release") == 1
    expect exported(cass, path) == "[W4] rang." and cited(cass, "{path}/export") == "[]"

    _ = order(cass, [4], "Direction 12")
    fourth = `[{"id":4,"reference":"Direction 12"}]`
    expect exported(cass, path) == "[W4] rang." and cited(cass, "{path}/export") == "[]"
    for list in ["/replacements", "/orders/4/replacements"] {
      expect cass.get(list).int_at("replacements.size") == 0
    }

    expect cited(cass, "{path}/draft") == fourth
    stale = cass.post("{path}/releases", earlier)
    expect stale.status() == 409 and stale.text_at("error") == "draft_changed"
    expect approve(cass, path).int_at("release") == 2
    expect cited(cass, "{path}/export") == fourth

    restart()
    expect exported(cass, path) == "[W4] rang." and cited(cass, "{path}/export") == fourth
    expect approve(cass, path).text_at("error") == "already_released"
  })
}

test "a draft that cites nothing has the fingerprint that it had before citations" with scenarios {
  with_orders(cass => {
    expect cass.get("{submit(cass, ["Helen Okafor rang."])}/draft").text_at("fingerprint")
      == "18c1b903bf749d48ed55c2db7088408536ec2ce5734e2da8871d7df33e8e4c1f"
  })
}

test "an order that's saved during an approval refuses it, if the draft would cite it"
    with scenarios {
  person = each(4, 1)
  with_orders(cass => {
    (olive, path) = (officer(), submit(cass, ["Helen Okafor rang."]))
    body = approval(cass, path)
    replies = simulate(only: [], () => tasks.map_index(2, i => {
      if i == 0 { return cass.post("{path}/releases", body) }
      _ = order(olive, [person], "Direction 12")
      olive.get("{path}/releases")
    }))

    is_stale = person == 4 and replies[1].int_at("releases.size") == 0
    expect replies[0].status() == if is_stale { 409 } else { 201 }
    if is_stale { expect replies[0].text_at("error") == "draft_changed" }
  })
}

test "a release is listed and withheld once a reference shows what's protected" with scenarios {
  with_orders(cass => {
    _ = register(cass, "Bo Lee", protected: false)
    _ = order(cass, [4], "Re Okafor,\nBo Lee, Bluey and 84/1172")
    path = submit(cass, ["Helen Okafor rang."])
    _ = approve(cass, path)
    expect cass.get("{path}/export").text_at("orders.0.reference")
      == "Re [REDACTED],\nBo Lee, Bluey and 84/1172"

    (words, person, list) = each(("Bo Lee", 5, 5), ("Bluey", 1, 2), ("84/1172", 3, 3))
    match words {
      "Bo Lee" => _ = order(cass, [person], "Direction 15")
      "Bluey" => _ = cass.patch("/people/{person}", `{"add_variants":["Bluey"]}`)
      else => _ = scenes.add_detail(cass, person, words)
    }

    expect cass.get("{path}/export").text_at("error") == "needs_replacement"
    expect cass.get("/orders/4/replacements").int_at("replacements.size") == 0
    for listed in [cass.get("/replacements"), cass.get("/orders/{list}/replacements")] {
      expect listed.int_at("replacements.size") == 1
      expect listed.json_at("replacements.0.lines")
        == `[{"document":0,"field":"text","page":1,"line":2,"people":[`
          + "{person}"
          + `],"order":4}]`
    }

    expect approve(cass, path).int_at("release") == 2
    expect cass.get("{path}/export").text_at("orders.0.reference")
      == "Re [REDACTED],\nBo Lee, Bluey and 84/1172".replace(words, "[REDACTED]")
    expect cass.get("/replacements").int_at("replacements.size") == 0
  })
}

test "a reference stays as it was released when a variant in it is removed" with scenarios {
  with_orders(cass => {
    _ = cass.patch("/people/4", `{"add_variants":["Bluey"]}`)
    _ = order(cass, [4], "Direction on Bluey")
    path = submit(cass, ["Helen Okafor rang."])
    _ = approve(cass, path)
    _ = cass.patch("/people/4", `{"remove_variants":["Bluey"]}`)
    expect cass.get("{path}/export").text_at("orders.0.reference") == "Direction on [REDACTED]"
    expect cass.get("{path}/draft").text_at("orders.0.reference") == "Direction on Bluey"
  })
}

test "counsel keeps a word in a reference, until it may be another protected person"
    with scenarios {
  with_server(() => {
    (olive, cass) = (officer(), counsel())
    _ = register(cass, "Daniel Kowalski")
    _ = order(cass, [1], "Direction of 3 May 2026")
    path = submit(cass, ["Daniel Kowalski rang."])
    _ = approve(cass, path)
    _ = register(cass, "May Lee")
    expect cass.get("{path}/export").status() == 409

    found = olive.get("/orders/1/mentions")
    expect found.status() == 200
    expect found.int_at("total") == 1 and found.text_at("mentions.0.text") == "May"
    expect scenes.log_in("ada").get("/orders/1/mentions").status() == 403
    may = found.text_at("mentions.0.id")
    expect assign(olive, "/orders/1", may, none).status() == 403
    expect assign(cass, "/orders/1", may, none).status() == 204
    if each(false, true) { restart() }

    expect cass.get("{path}/export").int_at("release") == 1
    expect cass.get("/replacements").int_at("replacements.size") == 0
    expect cass.get("{submit(cass, ["Daniel Kowalski rang."])}/draft").text_at("orders.0.reference")
      == "Direction of 3 May 2026"

    _ = register(cass, "May Chen")
    expect assign(cass, "/orders/1", may, none).text_at("error") == "unknown_mention"
    if each(false, true) { assign_each(cass, "/orders/1", [0], 3) }
    expect cass.get("{path}/export").status() == 409
    draft = cass.get("{path}/draft")
    expect draft.text_at("orders.0.reference") == "Direction of 3 [REDACTED] 2026"
    expect draft.int_at("queued") == 0
  })
}

test "a decision in a reference outlasts its variant or detail, and cites nothing" with scenarios {
  with_orders(cass => {
    _ = cass.patch("/people/3", `{"add_variants":["Bluey"]}`)
    _ = order(cass, [4], "Direction on {each("Bluey", "14 Wattle St")}")
    assign_each(cass, "/orders/4", [0], 3)
    _ = cass.patch("/people/3", `{"remove_variants":["Bluey"],"remove_details":["14 Wattle St"]}`)
    expect cited(cass, "{submit(cass, ["Helen Okafor rang."])}/draft")
      == `[{"id":4,"reference":"Direction on [REDACTED]"}]`
  })
}

test "a decision in a reference needs a real order, mention and person" with scenarios {
  with_orders(cass => {
    _ = order(cass, [4], "Re Irena and Noel")
    found = cass.get("/orders/4/mentions?skip=1")
    expect found.int_at("total") == 2 and found.text_at("mentions.0.text") == "Noel"
    mention = found.text_at("mentions.0.id")
    expect cass.get("/orders/5/mentions").status() == 404
    expect assign(cass, "/orders/5", mention, none).status() == 404
    expect assign(cass, "/orders/1", mention, none).text_at("error") == "unknown_mention"
    expect assign(cass, "/orders/4", mention, 5).text_at("error") == "unknown_person"
  })
}

test "a decision that's saved during an approval refuses it, if the draft cites that order"
    with scenarios {
  id = each(4, 5)
  with_orders(cass => {
    for person in [4, 1] { _ = order(cass, [person], "Re Irena") }
    assign_each(cass, "/orders/4", [0], none)
    (carl, path) = (scenes.hire("carl", "counsel"), submit(cass, ["Helen Okafor rang."]))
    mention = carl.get("/orders/{id}/mentions").text_at("mentions.0.id")
    body = approval(cass, path)
    replies = simulate(only: [], () => tasks.map_index(2, i => {
      if i == 0 { return cass.post("{path}/releases", body) }
      expect assign(carl, "/orders/{id}", mention, 2).status() == 204
      carl.get("{path}/releases")
    }))

    is_stale = id == 4 and replies[1].int_at("releases.size") == 0
    expect replies[0].status() == if is_stale { 409 } else { 201 }
    expect cass.get("{path}/export").status() == if id == 4 { 409 } else { 200 }
  })
}

// The rest compares two orders that have the same reference with a plain model of its one mention.
table May | full: Str {
  lee     | "May Lee"
  chen    | "May Chen"
}

// One of the two orders, or of the two bundles that cite them both.
type Which = Int where 0 <= it <= 1
type Step = register(May) | protect(May) | decide(Which, May?) | approve(Which)
type Steps = List<Step> where it.size <= 12

// `ruled_out` has, for each order, the people whom counsel last said that its "May" isn't.
// `released` has the references in each bundle's latest release.
data Registry {
  cass: TestClient,
  paths: List<Text>,
  ids: Map<May, Int> = Map(),
  protected: List<May> = [],
  ruled_out: List<List<May>> = [[], []],
  released: List<List<Text>> = [[], []],
}

const dated = "Direction of 3 May"
const undated = "Direction of 3 [REDACTED]"

fn Registry.references(self) -> List<Text> {
  @ruled_out.map(others => if @protected.all(who => others.has(who)) {
    copy dated
  } else {
    copy undated
  })
}

fn Registry.register(edit self, who: May) -> Int {
  if not @ids.has(who) {
    @ids[who] = register(@cass, who.full, protected: false).int_at("id")
  }

  @ids[who]
}

fn Registry.apply(edit self, step: Step) {
  match step {
    :register(who) => _ = @register(who)
    :protect(who) => {
      id = @register(who)
      _ = order(@cass, [id], "Direction")
      @protected.push(who)
    }
    :decide(at, to) => {
      person = to.map(who => @register(who))
      if @ids.is_empty() { return }
      assign_each(@cass, "/orders/{at + 1}", [0], person)
      @ruled_out[at] = if to is none { @protected } else { @ids.keys().filter(who => who != to) }
    }
    :approve(at) => {
      is_same = @released[at] == @references()
      expect approve(@cass, @paths[at]).status() == if is_same { 409 } else { 201 }
      @released[at] = @references()
    }
  }
}

fn references_in(reply: scenarios.Reply) -> List<Text> {
  [0, 1].map(at => reply.text_at("orders.{at}.reference"))
}

fn Registry.check(self) {
  (today, listed) = (@references(), @cass.get("/replacements"))
  for at, path in @paths {
    expect references_in(@cass.get("{path}/draft")) == today
    is_withheld = [0, 1].any(i => @released[at][i] == dated and today[i] == undated)
    expect listed.contains(path.trim_prefix("/bundles/")) == is_withheld
    export = @cass.get("{path}/export")
    expect export.status() == if is_withheld { 409 } else { 200 }
    if not is_withheld { expect references_in(export) == @released[at] }
  }
}

test "a reference is shown just when counsel has ruled out everyone who's protected" (steps: Steps)
    with scenarios {
  set_time_limit(5m)
  with_server(() => {
    cass = counsel()
    _ = register(cass, "Daniel Kowalski")
    for _ in 0..2 { _ = order(cass, [1], dated) }
    var registry = Registry {
      cass,
      paths: List.filled_by(2, _ => submit(cass, ["Daniel Kowalski"])),
    }

    for at in 0..2 { registry.apply(:approve(at)) }
    for step in steps {
      registry.apply(step)
      registry.check()
    }
  })
}
