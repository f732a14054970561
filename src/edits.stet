// Decides which line of a language file is a phrase's edit. An edit stays in the file, and goes to
// the translators as a draft.
//
// When engineers rename a key, they may or may not move its line, so a phrase can have a line under
// each of two keys. `kind_of` says what one line is, and `our_line` says which of them counts.
part edits/merge, edits/checks, edits/terms, edits/lemmas

import ./catalog { Catalog, Language, Phrase, Texts }
import ./failure { Failure }
import ./language_file { LanguageFile }
import ./renames { Renames }
import ./report { Finding, Spot }
import ./reverts { Reverts }

// A language file as the engineers left it.
pub data Local {
  lines: Texts,
  pulled: Texts,  // the service's lines at the last sync, which show which side has changed one
  synced_english: read Texts,  // what en.json had then
  kept: Set<Text>,  // the keys that --keep names
}

// What the sync has worked out before it comes to the edits. It's the same for every language.
pub data Context {
  fetched: Catalog,  // the catalog from before renames mixed their keys' histories
  renamed: Renames,
  departed_english: Texts,  // the service's English for each old key that left in an earlier sync
  removed: Set<Text>,       // the keys that this sync removes
  forced: Set<Text>,        // the keys that --ours names
  reverted: Reverts,
}

pub fn Context.reverted_line(self, language: Language, key: Str) -> Str? {
  (try @reverted.get(language)).get(key)
}

// One of a phrase's keys, as en.json, the language file and synced.json have it.
type KeyState {
  name: Str,
  english: Str?,
  synced_english: Str?,
  line: Str?,
  pulled: Str?,
  phrase: read Phrase,  // what the service is to have, once renames have copied translations
}

// All that decides a phrase's line in one language. If it hasn't been renamed, its old key is the
// same as its new one.
type PhraseLines {
  language: Language,
  wording: Str,  // the phrase's English
  new_key: KeyState,
  old_key: KeyState,
  old_wording: Str?,  // its English under the old key, even if that left in an earlier sync
  theirs: Str?,       // the service's line
  is_kept: Bool,
  reverted: Str?,          // the text that --revert takes it back to
  old_key_reverted: Str?,  // the same, for whichever phrase has the old key now
  fetched: read Catalog,
}

type LineKind =
  | absent
  | pulled    // The last sync got it from the service.
  | accepted  // It's the service's line now.
  | edited    // The engineers have chosen it for this phrase's English.
  | unclear   // It's new, but the English has changed too, so the sync has to ask.
  | outdated  // The service only has it for other wording.
  | foreign   // It's under the old key, and is for the phrase that has that key now.

// ## The rule

// Returns the line that the engineers want in place of the service's.
fn PhraseLines.our_line(self) -> Str? {
  if @named_line() is some(text) { return text }
  text = try @edited_line()
  if @is_revert_of_old_key(text) { none } else { text }
}

// Returns the line that --revert or --keep asks for, unless it's the service's.
fn PhraseLines.named_line(self) -> Str? {
  if @reverted is some(text) { return text }
  if @is_kept and @kept_line() != @theirs { @kept_line() } else { none }
}

// The edit under the new key comes first, unless it's left from another phrase that had the key.
fn PhraseLines.edited_line(self) -> Str? {
  inherited = if @kind_of(@old_key) == :edited { @old_key.line } else { none }
  if inherited is not none and @is_left_over() { return inherited }
  match @kind_of(@new_key) {
    :edited => @new_key.line

    // The key's own edit doesn't give way to the old key's, though it's now the service's line.
    // Nor does a copy's line, which a sync that was cut short may have saved.
    :accepted if @new_key.synced_english == @wording or @is_copy() => none
    else => inherited
  }
}

// Says what the line under one of the phrase's keys is. The first test that applies decides.
fn PhraseLines.kind_of(self, key: KeyState) -> LineKind {
  text = key.line else return :absent
  if @is_pulled(text) { return :pulled }
  if @theirs == text { return :accepted }
  if @is_known_for_wording(text) { return :edited }
  if not @owns(key) { return :foreign }
  if not @is_known(text) {
    return if @is_reworded(key) and not @is_kept { :unclear } else { :edited }
  }

  // What the other key had for other English doesn't make a new line outdated.
  is_new_for_key = not is_recorded(@fetched, key.name, @language, text)
  if is_new_for_key and @keeps_english(key) { :edited } else { :outdated }
}

// Returns the engineers' lines that were for other wording, to be listed as stale.
fn PhraseLines.stale_lines(self) -> List<Text> {
  var stale = List<Text>()
  for line in [@new_key.line, @old_key.line] {
    text = line else continue
    if not @is_pulled(text) and @is_known(text) and not @is_known_for_wording(text) {
      stale.push_unique(text)
    }
  }

  // An edit of the phrase that had the new key is listed, though this phrase may have its text too.
  if @is_renamed() and @new_key.line is some(text) and @new_key.pulled != text and @is_left_over() {
    stale.push_unique(text)
  }

  // The line that's chosen isn't listed, even if `our_line` holds it back as the old key's revert.
  stale.filter(text => (@named_line() else @edited_line() else @theirs) != text)
}

// ## What has become of the keys

fn PhraseLines.is_renamed(self) -> Bool { @old_key.name != @new_key.name }

// Whether en.json has this phrase's English under the old key too.
fn PhraseLines.is_copy(self) -> Bool { @old_key.english == @wording }

// Whether en.json gives the old key English that it didn't have at the last sync.
fn PhraseLines.is_takeover(self) -> Bool {
  @old_key.english is not none and @old_key.english != @old_key.synced_english
}

// Whether en.json gives the old key the English that the new key had at the last sync.
fn PhraseLines.is_swap(self) -> Bool {
  @old_key.english is not none and @old_key.english == @new_key.synced_english
}

// Whether no other phrase has this key.
fn PhraseLines.owns(self, key: KeyState) -> Bool {
  key.name == @new_key.name or key.english is none
}

// Whether a line under this key stood for other wording at the last sync. If the key is new, the
// line may have been moved there from the old key.
fn PhraseLines.is_reworded(self, key: KeyState) -> Bool {
  (key.synced_english else @old_wording) is some(was) and was != @wording
}

// Whether both this key and the old key had the phrase's English before the sync.
fn PhraseLines.keeps_english(self, key: KeyState) -> Bool {
  @old_wording == @wording and (key.name == @old_key.name or key.synced_english == @wording)
}

// ## Where a line came from

// Whether the phrase's history has the text, approved or not.
fn PhraseLines.is_known(self, text: Str) -> Bool { @new_key.phrase.has_text(@language, text) }

fn PhraseLines.is_known_for_wording(self, text: Str) -> Bool {
  @new_key.phrase.has_text_for(@language, @wording, text)
}

// Whether a line with this text is the service's from the last sync, and so isn't an edit.
fn PhraseLines.is_pulled(self, text: Str) -> Bool {
  // The old key's line may have been moved. But under a key whose English is unchanged, any change
  // of line is an edit.
  if @old_key.pulled == text {
    is_changed = @new_key.line == text and @new_key.pulled != text
    return not (is_changed and @new_key.synced_english == @wording)
  }

  if @new_key.pulled != text { return false }

  // Only the new key had pulled this text. It can't have been moved to the old key, unless another
  // phrase has taken that key.
  if @old_key.line == text and not @is_takeover() { return false }
  not @is_edit_of_old_key(text)
}

// A line with the text that the new key had pulled may still be that, or be the old key's edit.
// It's the edit if the phrase has no other line, and the service or the file bears that out.
fn PhraseLines.is_edit_of_old_key(self, text: Str) -> Bool {
  is_sent = @old_key.synced_english == @wording
    and @fetched.has_open_draft(@old_key.name, @language, @wording, text)
    and @new_key.phrase.has_open_draft(@language, @wording, text)
  is_unmoved = @old_key.line == text

  // If the lines had been swapped along with the keys, the old key would have one.
  other_key = if is_unmoved { @new_key } else { @old_key }
  other = other_key.line else return is_sent and (is_unmoved or not @is_swap())
  may_be_its_line = @old_key.pulled == other
    or @is_known_for_wording(other)
    or (@owns(other_key) and not @is_known(other))
  if other == text or not may_be_its_line { return is_sent or is_unmoved }

  // The line under the new key may yet be an edit of the phrase that had that key.
  is_sent and is_unmoved and @is_left_over()
}

// Whether the new key's line is an edit that was sent for other English which the key had at the
// last sync, and not for the English that it has now.
fn PhraseLines.is_left_over(self) -> Bool {
  @new_key.line is some(text)
    and @new_key.synced_english is some(was)
    and was != @wording
    and @fetched.has_open_draft(@new_key.name, @language, was, text)
    and not @new_key.phrase.has_open_draft(@language, @wording, text)
}

// A sync that's run again finds what it reverted under the old key. That mustn't replace a line
// under the new key, since it didn't the first time.
fn PhraseLines.is_revert_of_old_key(self, text: Str) -> Bool {
  @old_key_reverted == text and @new_key.line is some(own) and own != text
}

// Returns the line that --keep means. The one under the new key comes first. But the new key may
// have been another phrase's, and the old key may be another's now, so either may be that phrase's.
fn PhraseLines.kept_line(self) -> Str? {
  if @old_key.line is none or @old_key.is_only_for(@language, @old_key.english, @old_wording) {
    return @new_key.line
  }

  if @new_key.line is none or @new_key.is_only_for(@language, @new_key.synced_english, @wording) {
    return @old_key.line
  }

  @new_key.line
}

// Whether the service has the key's line for one English, and not for the other.
fn KeyState.is_only_for(self, language: Language, english: Str?, other: Str?) -> Bool {
  @has_line_for(language, english) and not @has_line_for(language, other)
}

fn KeyState.has_line_for(self, language: Language, english: Str?) -> Bool {
  @line is some(text) and english is some(wording) and @phrase.has_text_for(language, wording, text)
}

// Returns the service's line, unless the last sync pulled it under either key.
fn PhraseLines.new_approval(self) -> Str? {
  if @theirs == @new_key.pulled or @theirs == @old_key.pulled { none } else { @theirs }
}

fn is_recorded(catalog: Catalog, key: Str, language: Language, text: Str) -> Bool {
  catalog.phrases.get(key) is some(phrase) and phrase.has_text(language, text)
}

// ## Gathering the facts

// Most phrases have just the line that was pulled, and then there's no need to gather the rest.
fn Local.is_untouched(self, context: Context, language: Language, key: Str) -> Bool {
  old_key = context.renamed.get(key) else key
  @lines.get(old_key) == @pulled.get(old_key)
    and (old_key == key or not @lines.has(key))
    and not @kept.has(key)
    and context.reverted_line(language, key) is none
}

// `theirs` is the service's line for the key.
fn Local.phrase_lines(
  self,
  context: Context,
  catalog: Catalog,
  file: LanguageFile,
  key: Str,
  theirs: Str?,
) -> PhraseLines {
  old_key = context.renamed.get(key) else key
  new_state = @key_state(catalog, file, key)
  old_state = if old_key == key { new_state } else { @key_state(catalog, file, old_key) }
  PhraseLines {
    language: file.language,
    wording: file.english[key],
    new_key: new_state,
    old_key: old_state,
    old_wording: old_state.synced_english else context.departed_english.get(old_key),
    theirs,
    is_kept: @kept.has(key),
    reverted: context.reverted_line(file.language, key),
    old_key_reverted: context.reverted_line(file.language, old_key),
    fetched: context.fetched,
  }
}

fn Local.key_state(self, catalog: Catalog, file: LanguageFile, key: Str) -> KeyState {
  KeyState {
    name: key,
    english: file.english.get(key),
    synced_english: @synced_english.get(key),
    line: @lines.get(key),
    pulled: @pulled.get(key),
    phrase: catalog.phrases[key],
  }
}
