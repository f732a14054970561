// Works out the earlier translation that --revert takes each of its lines back to.
import ./catalog { Catalog, Language, Texts }
import ./edits { NamedLines }
import ./failure { Failure }

// The text for each line that --revert names.
pub type Reverts = Map<Language, Texts>

// Stops the sync if any line has nothing to go back to. Each key has to be in `english`.
pub fn find(catalog: Catalog, english: Texts, named: NamedLines) -> Reverts {
  var reverts = Reverts(), stuck = List<Text>()
  for language, keys in named {
    var lines = Texts()
    for key in keys {
      match catalog.superseded(key, language, english[key]) {
        some(text) => lines[key] = text
        none => stuck.push("{key} ({language.name})")
      }
    }

    reverts[language] = lines
  }

  if stuck.is_empty() { return reverts }
  fail Failure.bad_input(
    "--revert: there's no earlier approved translation to go back to for [{stuck.join(", ")}]"
  )
}
