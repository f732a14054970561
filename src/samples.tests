// Short ways to write the values that tests need.
import ./catalog { Phrase, Translation }

// English
pub const send = `Send {amount}`
pub const send_stop = `Send {amount}.`
pub const send_now = `Send {amount} now`
pub const request = `Request {amount}`
pub const transfer = `Transfer {amount}`

// Hausa
pub const aika = `Aika {amount}`
pub const biya = `Biya {amount}`
pub const karbi = `Karɓi {amount}`
pub const nemi = `Nemi {amount}`
pub const tura = `Tura {amount}`

// Igbo
pub const zipu = `Zipu {amount}`

// Returns an approved Hausa translation.
pub fn hausa(english: Str, text: Str, revision: Int = 1) -> Translation {
  Translation { language: "ha", english, text, approved: true, revision }
}

pub fn phrase(english: Str, take translations: List<Translation> = []) -> Phrase {
  Phrase { english, status: :current, translations }
}
