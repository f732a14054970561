// What a run has to tell the engineers, and the line that's printed for each thing.
import json { quote }
import ./catalog { Language }
import ./links { Link }

// One key in one language's file. `version` is none for the app that's being worked on.
pub data Spot { language: Language, key: Text, version: Text? = none }

pub type Finding =
  | added(key: Text)
  | renamed(old_key: Text, key: Text)
  | reworded(key: Text)
  | removed(key: Text)
  | retired(key: Text)
  | restored(key: Text)
  | added_elsewhere(key: Text)
  | reworded_elsewhere(key: Text, theirs: Text)
  | removed_elsewhere(key: Text)
  | removal_conflict(key: Text, theirs: Text)
  | english_conflict(key: Text, ours: Text, theirs: Text)
  | translation_conflict(Spot, ours: Text, theirs: Text)
  | shared(Spot)
  | reverted(Spot, text: Text)
  | awaits_approval(Spot)
  | stale(Spot)
  | stale_edit(Spot, text: Text)
  | refused(Spot, english: Text, text: Text)
  | version_supported(name: Text)
  | version_dropped(name: Text)
  | version_unknown(name: Text)
  | link(Link)
  | unlinked(key: Text)
  | not_linked(key: Text)
  | coverage(Language, translated: Int, total: Int)

// Whether somebody has to put this right, which makes the run exit with 1.
pub fn Finding.needs_attention(self) -> Bool {
  self is :version_unknown(_)
    | :not_linked(_)
    | :removal_conflict(_, _)
    | :english_conflict(_, _, _)
    | :translation_conflict(_, _, _)
    | :refused(_, _, _)
}

pub fn Finding.line(self) -> Text {
  match self {
    :added(key) => "added     {key}"
    :renamed(old_key, key) => "renamed   {old_key} -> {key}"
    :reworded(key) => "reworded  {key}"
    :removed(key) => "removed   {key}"
    :retired(key) => "retired   {key}"
    :restored(key) => "restored  {key}"
    :added_elsewhere(key) => "differs   {key}: only the service has it"
    :removed_elsewhere(key) => "differs   {key}: it has been removed on the service"
    :removal_conflict(key, theirs) => "conflict  {key}: ours is removed, theirs is {quote(theirs)}"
    :reworded_elsewhere(key, theirs) => "differs   {key}: the service now has {quote(theirs)}"
    :english_conflict(key, ours, theirs) => "conflict  {key}: {both_sides(ours, theirs)}"
    :translation_conflict(spot, ours, theirs) =>
      "conflict  {spot.label()}: {both_sides(ours, theirs)}"
    :shared(spot) => "shared    {spot.label()}"
    :reverted(spot, text) => "reverted  {spot.label()}: {quote(text)}"
    :awaits_approval(spot) => "edited    {spot.label()}: waiting for a translator's approval"
    :stale_edit(spot, text) => "stale     {spot.label()}: {quote(text)} was for other wording"
    :stale(spot) => "stale     {spot.label()}: only other wording has been translated"
    :refused(spot, english, text) => "refused   {spot.label()}: {misfit(english, text)}"
    :version_supported(name) => "version {name} is supported"
    :version_dropped(name) => "version {name} is no longer supported"
    :version_unknown(name) => "version {name} isn't among the supported versions"
    :link(link) => "{link.keys.join(", ")}: {quote(link.english)}"
    :unlinked(key) => "unlinked  {key}"
    :not_linked(key) => "{key} isn't in any link"
    :coverage(language, translated, total) => "{language.title}: {translated} of {total} translated"
  }
}

// Says why a text can't stand in for the English.
pub fn misfit(english: Str, text: Str) -> Text {
  if text.is_blank() != english.is_blank() {
    return "only one of {quote(text)} and {quote(english)} is blank"
  }

  "{quote(text)} doesn't have the same placeholders as {quote(english)}"
}

fn Spot.label(self) -> Text {
  in_version = if @version is some(name) { ", version {name}" } else { "" }
  "{@key} ({@language.name}{in_version})"
}

fn both_sides(ours: Str, theirs: Str) -> Text { "ours is {quote(ours)}, theirs is {quote(theirs)}" }
