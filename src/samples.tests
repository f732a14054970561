// Short ways to write the values that tests need.
import ./catalog { Phrase, Translation }

// Returns an approved Hausa translation.
pub fn hausa(english: Str, text: Str, revision: Int = 1) -> Translation {
  Translation { language: "ha", english, text, approved: true, revision }
}

pub fn phrase(english: Str, take translations: List<Translation> = []) -> Phrase {
  Phrase { english, status: :current, translations }
}
