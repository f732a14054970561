// Plans a rename for every short past that its two keys can have. There are only three texts, so
// the keys often have the same ones, which they hardly do in the stories.
import ./catalog { Translation }

table Word | text: Str {
  aika     | "Aika"
  karbi    | "Karɓi"
  tura     | "Tura"
}

// A sent edit has been through a sync, and a typed one is new in the sync that renames.
type Edit = unedited | sent(Word) | typed(Word)

data Past { approved: List<Word> = [], edit_made: Edit = :unedited }

// `k` is renamed to `n`, which is new, has the same English, or is another phrase's key.
table Move     | english_of_n: Str? | english_left_at_k: Str? {
  to_new_key   | none               | none
  to_same      | "Send"             | none
  over_another | "Transfer"         | none
  swap         | "Transfer"         | "Transfer"
}

type World {
  catalog: Catalog = Catalog { revision: 0, phrases: Map(), versions: Map() },
  english: Texts = Map(),
  lines: Texts = Map(),
  synced: Synced = Synced {},
}

// Returns what the sync prints.
fn World.sync(edit self, choices: Choices = Choices {}) -> Text {
  var findings = List<Finding>()
  checkout = Checkout {
    english: @english,
    lines: Map.of_pairs([(Language.ha, @lines)]),
    synced: @synced,
  }

  planned = plan(edit @catalog, checkout, choices, edit findings)
  @catalog.revision += 1
  @lines = planned.files[0].lines
  @synced = planned.synced
  findings.map(finding => finding.line()).join("\n")
}

fn World.approve(edit self, key: Str, word: Word) {
  @catalog.revision += 1
  revision = @catalog.revision
  edit phrase = @catalog.phrases[key]
  phrase.translations.push(Translation {
    language: "ha",
    english: phrase.english,
    text: word.text,
    approved: true,
    revision,
  })
}

// Returns the world just before the sync that renames.
fn World.before_rename(move: Move, k: Past, n: Past, moves_lines: Bool) -> World {
  var world = World { english: Map.of_pairs([("k", "Send")]) }
  if move.english_of_n is some(wording) { world.english["n"] = wording }
  pasts = [("k", k), ("n", n)]
  _ = world.sync()
  for (key, past) in pasts {
    for word in past.approved { world.approve(key, word) }
  }

  _ = world.sync()
  for (key, past) in pasts {
    if past.edit_made is :sent(word) { world.lines[key] = word.text }
  }

  _ = world.sync()
  for (key, past) in pasts {
    if past.edit_made is :typed(word) { world.lines[key] = word.text }
  }

  world.english = Map.of_pairs([("n", "Send")])
  if move.english_left_at_k is some(wording) { world.english["k"] = wording }
  if moves_lines {
    replaced = world.lines.swap_remove("n")
    if world.lines.swap_remove("k") is some(text) { world.lines["n"] = text }
    if move == :swap and replaced is some(text) { world.lines["k"] = text }
  }

  world
}

fn Past.edited_text(self) -> Text? {
  match @edit_made {
    :sent(word) | :typed(word) => word.text
    :unedited => none
  }
}

// A typed line that the other phrase has had may be meant for that one, once it has the key.
fn Past.types_text_of(self, other: Past) -> Bool {
  @edit_made is :typed(word) and other.approved.has(word)
}

fn every_past() -> List<Past> {
  histories: List<List<Word>> = [[], [:aika], [:karbi], [:aika, :karbi], [:karbi, :aika]]
  histories.flat_map(approved => {
    others = Word.all.filter(word => approved.last() != word)
    made = [Edit.unedited] + others.flat_map(word => [Edit.sent(word), :typed(word)])
    made.map(edit_made => Past { approved, edit_made })
  })
}

fn check_rename(move: Move, k: Past, n: Past, moves_lines: Bool) {
  // A line that's typed and then moved is a new line under `n`. Moving a line replaces that of `n`.
  if moves_lines and (k.edit_made is :typed(_) or n.edit_made is :typed(_)) { return }

  // If `n` has other English now, typing the line of `k` there is no different from moving it.
  if move != :to_same and n.edit_made is :typed(word) and k.approved.last() == word { return }

  // If keys swap, and each has the text that the other pulled, the file is just as it could be with
  // no edits. The edits only count if both were sent, and weren't moved back to where they'd been
  // pulled.
  are_crossed = k.edited_text() is some(of_k)
    and n.edited_text() is some(of_n)
    and n.approved.last()?.text == of_k
    and k.approved.last()?.text == of_n
  if move == :swap and are_crossed and (moves_lines or k.edit_made is :typed(_)) { return }

  is_overwritten = moves_lines and move != :swap
  edit_of_k = k.edited_text()
  edit_of_n = if is_overwritten { none } else { n.edited_text() }
  has_two_edits = edit_of_k is not none
    and edit_of_n is not none
    and (move == :to_same or n.types_text_of(k) or (move == :swap and k.types_text_of(n)))

  var world = World.before_rename(move, k, n, moves_lines)
  stated: Renames = if move == :to_same { Map.of_pairs([("n", "k")]) } else { Map() }
  printed = world.sync(Choices { renames: stated, merged: Set.of(["n"]) }) catch e {
    // It may ask which of two edits is meant, or which English a new line is for.
    if e.message().contains("has edits for") {
      expect has_two_edits and edit_of_k != edit_of_n
    } else {
      expect e.message().contains("which English") and move != :to_same
      expect n.edit_made is :typed(_) or (move == :swap and k.edit_made is :typed(_))
    }

    return
  }

  // Each edit has to last under the key that its phrase has now, or else be quoted.
  _ = world.sync()
  key_of_n = if move == :to_same { "n" } else { "k" }
  for (past, text, key) in [(k, edit_of_k, "n"), (n, edit_of_n, key_of_n)] {
    edited = text else continue
    has_kept_its_english = move == :to_same or (key == "n" and move != :swap)
    if world.english.has(key) and (past.edit_made is :sent(_) or has_kept_its_english) {
      expect world.lines.get(key) == edited
    } else {
      expect world.lines.values().has(edited) or printed.contains("\"{edited}\"")
    }
  }

  // A rename makes no edit of its own, unless a line that was moved has changed that of `n`.
  if k.edit_made == :unedited
      and n.edit_made == :unedited
      and not (moves_lines and move == :to_same) {
    for key, wording in world.english {
      expect world.lines.get(key) == world.catalog.accepted(key, :ha, wording)
    }

    expect not printed.contains("was for other wording")
  }
}

test "a rename keeps each edit, whatever its keys have had" {
  set_time_limit(120s)
  move = each(Move.all)
  moves_lines = each(false, true)
  k = each(every_past())
  n = each(if move == :to_new_key { [Past {}] } else { every_past() })
  check_rename(move, k, n, moves_lines)
}
