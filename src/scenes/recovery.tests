// Commands that fail part of the way, and commands that run at the same time.
import tasks
import server/scenarios { Peers, run_command, wait }
import ../fake_service { FakeService, Group }
import ../samples { aika, karbi, send, send_stop, tura, zipu }
import ./helpers {
  app_and_version, drafts_of, edited, english_on_service, line, links, reverted, run_expecting,
  set_english, set_hausa, status_of, support, sync, with_app, with_bad_hausa, with_k_renamed,
  with_shipped_app, with_shipped_igbo, with_translated_app, write_texts,
}

with scenarios
with Peers = FakeService.new()

// Leaves a rename, a rewording, an edit and a new translation for the next sync.
fn make_busy_day() {
  set_english([("send", send), ("fee", "Fee")])
  _ = sync()
  _ = support("1.0")
  Peers.translate("send", "ig", zipu)
  set_english([("transfer", send), ("fee", "Our fee")])
  set_hausa([("send", tura)])
}

fn expect_busy_day_is_synced() {
  expect sync() == [edited("transfer")]
  expect line("ha", "transfer") == tura and line("ig", "transfer") == zipu
  expect line("versions/1.0/ha", "send") == aika
  expect english_on_service("fee") == "Our fee" and status_of("send") == "legacy"
  expect Peers.stored.phrases["transfer"].translations.map(each => each.text) == [aika, zipu, tura]
}

// ## Running a command again

test "whatever fails during a sync, running it again finishes the job" {
  set_time_limit(120s)
  with_translated_app(() => {
    make_busy_day()
    ran = simulate(() => run_command("sync"))
    if ran.exit_code != 0 { _ = sync() }
    wait(1m)  // A call that was held up may still arrive.
    expect_busy_day_is_synced()
  })
}

test "whatever fails during a sync that keeps lines, running it again finishes the job" {
  set_time_limit(120s)
  with_shipped_igbo(() => {
    set_english([("transfer", send_stop)])
    options = "--rename send=transfer --keep ha,ig,yo:transfer"
    ran = simulate(() => run_command("sync {options}"))
    if ran.exit_code != 0 { _ = sync(options) }
    wait(1m)
    _ = sync()
    expect line("ha", "transfer") == aika and line("ig", "transfer") == zipu
    expect drafts_of("transfer") == [aika, zipu]
  })
}

test "whatever fails during a sync that links and shares, running it again finishes the job" {
  set_time_limit(120s)
  with_k_renamed(() => {
    Peers.translate("k", "ha", tura)
    set_english([("p", send)])
    ran = simulate(() => run_command("sync"))
    if ran.exit_code != 0 { _ = sync() }
    wait(1m)
    expect sync().is_empty() and links() == [`k, n, p: "Send {amount}"`]
    expect line("ha", "p") == tura and line("versions/1.0/ha", "k") == tura
    for _, row in Peers.stored.phrases {
      expect row.translations.map(each => each.text) == [aika, tura]
    }
  })
}

test "whatever fails during a revert, running it again finishes the job and goes no further" {
  set_time_limit(120s)
  with_shipped_app("k", () => {
    // The line to go back to is the one that the last sync pulled.
    Peers.translate("k", "ha", tura)
    _ = sync()
    Peers.translate("k", "ha", karbi)
    _ = simulate(() => run_command("sync --revert ha:k"))
    expect sync("--revert ha:k") == reverted("k", tura)
    wait(1m)
    expect sync() == [edited("k")] and app_and_version() == (tura, karbi)
    expect drafts_of("k") == [tura]
  })
}

test "whatever fails, a version is supported or dropped by running the command again" {
  set_time_limit(120s)
  with_translated_app(() => {
    _ = support("1.0")
    write_texts("shipped.json", [("send", send)])
    set_english([])
    _ = sync()
    _ = simulate(() => (run_command("drop 1.0"), run_command("support 1.1 shipped.json")))
    _ = run_expecting(0, "support 1.1 shipped.json")
    is_still_supported = Peers.stored.versions.has("1.0")
    wait(1m)
    _ = run_expecting(if is_still_supported { 0 } else { 1 }, "drop 1.0")
    expect Peers.stored.versions.keys() == ["1.1"] and status_of("send") == "legacy"
  })
}

test "whatever fails, a key is unlinked by running the command again" {
  set_time_limit(120s)
  with_app(() => {
    Peers.set_links([Group { english: send, keys: ["k", "n", "p"] }])
    ran = simulate(() => run_command("unlink n"))
    expect ran.exit_code != 1
    if ran.exit_code != 0 {
      wait(1m)
      _ = run_expecting(if links() == [`k, p: "Send {amount}"`] { 1 } else { 0 }, "unlink n")
    }

    expect links() == [`k, p: "Send {amount}"`]
  })
}

// ## Commands at the same time

test "engineers who revert a line at the same time get the same text, and send one draft" {
  set_time_limit(120s)
  with_bad_hausa(() => {
    write_texts("phrases/other/en.json", [("k", send)])
    folders = ["phrases", "phrases", "phrases/other"]
    runs = simulate(only: [], () => {
      tasks.map_index(folders.size, i => run_command("sync --folder {folders[i]} --revert ha:k"))
    })

    expect runs.all(ran => ran.exit_code == 0) and drafts_of("k") == [aika]
    expect app_and_version() == (aika, karbi) and line("other/ha", "k") == aika
  })
}

test "engineers can rename and unlink at the same time" {
  set_time_limit(120s)
  with_k_renamed(() => {
    Peers.translate("k", "ha", tura)
    for name in ["ada", "bola"] { write_texts("{name}/en.json", [(name, send)]) }
    commands = [
      "sync --folder ada --rename n=ada",
      "sync --folder bola --rename n=bola",
      "unlink k",
    ]
    runs = simulate(only: [], () => tasks.map_index(commands.size, i => run_command(commands[i])))
    expect runs.all(ran => ran.exit_code == 0)
    expect links() == [`ada, bola, n: "Send {amount}"`]
    expect ["ada", "bola"].all(key => {
      Peers.stored.phrases[key].translations == Peers.stored.phrases["n"].translations
    })
  })
}

test "two syncs of one folder take turns" {
  set_time_limit(120s)
  with_translated_app(() => {
    make_busy_day()
    runs = simulate(only: [], () => tasks.map_index(2, _ => run_command("sync")))
    expect runs.all(ran => ran.exit_code == 0)
    expect_busy_day_is_synced()
  })
}

test "engineers can sync and release at the same time" {
  set_time_limit(120s)
  with_translated_app(() => {
    write_texts("shipped.json", [("send", send)])
    set_english([])
    for name in ["ada", "bola", "chidi"] { write_texts("{name}/en.json", [(name, "Hello {name}")]) }
    commands = [
      "sync",
      "support 1.0 shipped.json",
      "sync --folder ada",
      "sync --folder bola",
      "sync --folder chidi",
    ]
    runs = simulate(only: [], () => tasks.map_index(commands.size, i => run_command(commands[i])))
    expect runs.all(ran => ran.exit_code == 0)
    expect ["ada", "bola", "chidi"].all(key => status_of(key) == "current")
    expect status_of("send") == "legacy"
  })
}
