// What a run has to tell the engineers, and the line that's printed for each thing.
import json { quote }
import ./catalog { Language }

// One key in one language's file.
pub data Spot { language: Language, key: Text }

pub type Finding =
  | stale(Spot)
  | refused(Spot, english: Text, text: Text)
  | coverage(Language, translated: Int, total: Int)

// Whether somebody has to put this right, which makes the run exit with 1.
pub table needs_attention(finding: Finding) -> Bool {
  :refused(_, _, _)               => true
  :stale(_) or :coverage(_, _, _) => false
}

pub fn Finding.line(self) -> Text {
  match self {
    :stale(spot) => "stale     {spot.label()}: only other wording has been translated"
    :refused(spot, english, text) => "refused   {spot.label()}: {misfit(english, text)}"
    :coverage(language, translated, total) => "{language.title}: {translated} of {total} translated"
  }
}

// Says why a text can't stand in for the English.
pub fn misfit(english: Str, text: Str) -> Text {
  if text.is_blank() != english.is_blank() {
    return "only one of {quote(text)} and {quote(english)} is blank"
  }

  "{quote(text)} doesn't have the same placeholders as {quote(english)}"
}

fn Spot.label(self) -> Text { "{@key} ({@language.name})" }
