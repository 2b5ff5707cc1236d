// Approving a draft, even while others change it, through the server's routes.
import tasks
import server/scenarios
import ./scenes {
  add_detail, approval, approve, assign, counsel, exported, first_queued, hire, officer, order,
  register, submit, with_server,
}

test "an export waits for counsel to resolve the queue and approve it" with scenarios {
  with_server(() => {
    (olive, cass) = (officer(), counsel())
    for name in ["Margaret Okafor", "Peter Okafor"] { _ = register(olive, name) }
    path = submit(olive, ["Margaret\nOkafor's letter named Okafor."])
    expect approve(cass, path).text_at("error") == "unresolved"
    _ = assign(cass, path, first_queued(cass, path), 2)
    expect approve(olive, path).status() == 403
    expect olive.get("{path}/export").text_at("error") == "not_approved"

    expect approve(cass, path).int_at("release") == 1
    expect exported(olive, path) == "\n[W1]'s letter named [W2]."
    expect approve(cass, path).text_at("error") == "already_released"
    expect olive.get("{path}/releases").int_at("releases.size") == 1

    // The pseudonyms are the same in the next bundle.
    second = submit(olive, ["Mr P. Okafor and Ms M. Okafor"])
    _ = approve(cass, second)
    expect exported(olive, second) == "[W2] and [W1]"
  })
}

test "a draft that has changed since counsel read it isn't released" with scenarios {
  with_server(() => {
    cass = counsel()
    path = submit(cass, ["Ann Lee wrote."])
    stale = approval(cass, path)
    _ = register(cass, "Ann Lee")
    expect cass.post("{path}/releases", stale).text_at("error") == "draft_changed"
  })
}

test "two counsel who approve at once make one release" with scenarios {
  with_server(() => {
    both = [counsel(), hire("carl", "counsel")]
    path = submit(both[0], ["Nothing to hide."])
    body = approval(both[0], path)
    statuses = simulate(
      only: [],
      () => tasks.map_index(2, i => both[i].post("{path}/releases", body).status()),
    )
    expect statuses.sorted() == [201, 409]
  })
}

test "a release that races with an order is either refused or on the order's list" with scenarios {
  with_server(() => {
    (olive, cass) = (officer(), counsel())
    _ = register(olive, "Ann Lee", protected: false)
    path = submit(olive, ["Ann Lee wrote."])
    body = approval(cass, path)
    replies = simulate(only: [], () => tasks.map_index(2, i => {
      if i == 0 { return cass.post("{path}/releases", body) }
      olive.get(order(olive, [1]).text_at("replacements"))
    }))

    expect replies[0].status() is 201 | 409
    expect (replies[0].status() == 201) == (replies[1].int_at("replacements.size") == 1)
    expect cass.get("{path}/export").status() == 409
  })
}

test "a draft isn't released once other counsel's decision has changed it" with scenarios {
  with_server(() => {
    (cass, carl) = (counsel(), hire("carl", "counsel"))
    for name in ["Margaret Okafor", "Peter Okafor"] { _ = register(cass, name) }
    path = submit(cass, ["Dr Okafor wrote."])
    mention = first_queued(cass, path)
    _ = assign(cass, path, mention, 1)
    body = approval(cass, path)
    replies = simulate(only: [], () => tasks.map_index(2, i => {
      if i == 0 { return cass.post("{path}/releases", body) }
      expect assign(carl, path, mention, 2).status() == 204
      carl.get("{path}/releases")
    }))

    expect replies[0].status() is 201 | 409
    expect (replies[0].status() == 201) == (replies[1].int_at("releases.size") == 1)
    expect cass.get("{path}/export").status() == 409
  })
}

test "a release that races with a new detail is never served" with scenarios {
  with_server(() => {
    (olive, cass) = (officer(), counsel())
    _ = register(olive, "Daniel Kowalski")
    path = submit(olive, ["File 84/1172."])
    body = approval(cass, path)
    replies = simulate(only: [], () => tasks.map_index(2, i => {
      if i == 0 { return cass.post("{path}/releases", body) }
      expect add_detail(olive, 1, "84/1172").status() == 200
      olive.get("/replacements")
    }))

    expect replies[0].status() is 201 | 409
    expect (replies[0].status() == 201) == (replies[1].int_at("replacements.size") == 1)
    expect cass.get("{path}/export").status() == 409
  })
}
