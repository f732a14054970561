// Which renames link their keys, and the commands `links` and `unlink`.
import server/scenarios { Peers, write_file }
import ../fake_service { FakeService, Group }
import ../samples { aika, biya, request, send, send_stop, tura, zipu }
import ./helpers {
  changing_nothing, failure_of, line, links, question_of, run_expecting, set_english, status_of,
  support_only, sync, take_service_down, with_app, with_k_renamed, with_shipped_app,
}

with scenarios
with Peers = FakeService.new()

test "links are listed in order, and a catalog needn't have any" {
  with_app(() => {
    write_file("phrases/en.json", "not needed")
    expect links().is_empty()
    Peers.set_links([
      Group { english: send, keys: ["n", "k"] },
      Group { english: `Say "yes"`, keys: ["n", "k"] },
      Group { english: "Done", keys: ["z", "a", "n"] },
    ])

    expect links() == [`a, n, z: "Done"`, `k, n: "Say \"yes\""`, `k, n: "Send {amount}"`]
    take_service_down()
    expect failure_of(3, "links").contains("can't get the catalog")
  })
}

test "a key is taken out of all its links, and the other keys stay linked" {
  with_app(() => {
    write_file("phrases/en.json", "not needed")
    Peers.set_links([
      Group { english: send, keys: ["k", "n", "p"] },
      Group { english: "Done", keys: ["done", "n"] },
    ])

    expect run_expecting(0, "unlink n") == ["unlinked  n"]
    expect Peers.stored.links == [Group { english: send, keys: ["k", "p"] }]

    key = each("n", "done", "unknown")
    expect changing_nothing(() => run_expecting(1, "unlink {key}")) == ["{key} isn't in any link"]

    _ = run_expecting(0, "unlink k")
    expect links().is_empty()
  })
}

test "a link grows with each rename, and lasts through rewording, removal and retirement" {
  with_k_renamed(() => {
    set_english([("p", send)])
    _ = sync()
    set_english([("p", request)])
    _ = sync()
    set_english([("q", request)])
    _ = sync()
    set_english([])
    _ = sync()
    _ = run_expecting(0, "drop 1.0")
    expect ["k", "n", "p", "q"].all(key => status_of(key) == "retired")
    expect links() == [`k, n, p: "Send {amount}"`, `p, q: "Request {amount}"`]
  })
}

test "a key that's split in two, or copied, isn't linked" {
  with_shipped_app("k", () => {
    is_kept = each(false, true)
    set_english([(if is_kept { "k" } else { "n" }, send), ("m", send)])
    _ = sync(if is_kept { "--rename k=m" } else { "" })
    expect line("ha", if is_kept { "k" } else { "n" }) == aika and line("ha", "m") == aika
    expect links().is_empty()
  })
}

test "renames only copy if they'd make twins by way of a link, and the others still link" {
  with_k_renamed(() => {
    support_only("0.9", "old", send)
    if each(true, false) {
      set_english([("n", send), ("m", send)])
      _ = sync("--rename k=m --rename old=n")
      expect links() == [`k, n, old: "Send {amount}"`]
    } else {
      set_english([("p", send), ("m", send)])
      _ = sync("--rename k=m --rename n=p --unrelated")
      expect links() == [`k, n: "Send {amount}"`]
    }

    expect line("ha", "m") == aika
  })
}

test "a rename that also rewords links nothing" {
  with_shipped_app("k", () => {
    set_english([("n", send_stop)])
    for _ in 0..2 {
      _ = sync("--rename k=n")
      expect links().is_empty()
    }
  })
}

test "a rename that rewords links nothing, though a version has the old key with that English" {
  with_shipped_app("k", () => {
    set_english([("k", request)])
    _ = sync()
    set_english([("n", send)])
    _ = sync("--rename k=n")
    expect links().is_empty()
  })
}

test "an earlier rename can be linked, even if its old key has been used again" {
  with_k_renamed(() => {
    _ = run_expecting(0, "unlink k")
    if each(false, true) {
      set_english([("n", send), ("k", "Cancel")])
      _ = sync()
    } else {
      _ = run_expecting(0, "drop 1.0")
    }

    _ = sync("--rename k=n --dry-run")
    expect links().is_empty()
    _ = sync("--rename k=n")
    expect links() == [`k, n: "Send {amount}"`]
  })
}

test "a sync stops while en.json has two keys of a link with its English" {
  with_k_renamed(() => {
    set_english([("n", send), ("k", send)])
    expect question_of(each("", "--unrelated", "--ours k")).contains("the linked keys [k, n]")

    expect run_expecting(0, "unlink k") == ["unlinked  k"] and links().is_empty()
    _ = run_expecting(1, "unlink k")
    expect sync() == ["added     k"] and line("ha", "k") == aika and line("ha", "n") == aika

    Peers.translate("k", "ha", tura)
    expect sync().is_empty() and line("ha", "k") == tura and line("ha", "n") == aika
  })
}

test "linked keys need no --merge over their English" {
  with_k_renamed(() => {
    Peers.translate("n", "ha", tura)
    Peers.translate("k", "ha", biya)
    set_english([("k", send)])
    expect sync() == ["renamed   n -> k", "shared    n (ha)", "retired   n"]
    expect line("ha", "k") == biya and line("versions/1.0/ha", "k") == biya
  })
}

test "linked keys still need --merge over other English" {
  with_k_renamed(() => {
    for (key, text) in [("k", "Soke"), ("n", "Fasa")] {
      Peers.reword(key, "Cancel")
      Peers.translate(key, "ha", text)
    }

    set_english([("k", send)])
    expect question_of().contains("each of [k] has other translations")
  })
}

test "--merge counts the approvals of the keys that are linked to either side" {
  with_k_renamed(() => {
    support_only("0.9", "old", send)
    support_only("0.8", "older", send)
    Peers.set_links([
      Group { english: send, keys: ["k", "n"] },
      Group { english: send, keys: ["old", "older"] },
    ])

    Peers.translate(each("old", "older"), "ig", zipu)
    Peers.translate(each("k", "n"), "ig", `Ziga {amount}`)
    expect question_of("--rename old=n").contains("each of [n] has other translations")
    _ = sync("--rename old=n --merge n")
    expect links() == [`k, n, old, older: "Send {amount}"`]
  })
}
