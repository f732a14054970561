// phrase-exchange keeps an app's phrases in step with a translation service. TRANSLATION_URL says
// where the service is, and TRANSLATION_TOKEN is its token.
import cli
import io
import printf
import system
import ./catalog { Catalog, NewVersionName, VersionName }
import ./edits
import ./failure { Failure }
import ./renames
import ./report { Finding }
import ./service
import ./sync { Choices }
import ./versions
import ./workspace
import ./named_lines

// Whatever the command, the only way to write to the service is the one that checks what's retired.
claim never uses network except [service.Service.fetch, service.Service.submit]

// How often to plan afresh when somebody else changes the catalog first.
const max_attempts = 8

// Syncs an app's phrases with the translation service at TRANSLATION_URL.
data Options { command: Command }

Options is cli.Cli { command as "COMMAND" }

type Command =
  | sync(SyncOptions)                                 // push English, and pull translations
  | support(version: NewVersionName, file: cli.File)  // record a version, and its en.json
  | drop(version: VersionName)                        // stop supporting a version
  | versions                                          // list the supported versions
  | links                                             // list the keys that are one phrase
  | unlink(key: Text)                                 // take a key out of all its links

data SyncOptions {
  folder: cli.File?,   // where en.json is, if not in ./phrases
  rename: List<Text>,  // this key was renamed, though its English doesn't show it
  unrelated: Bool,     // the other keys that came and went aren't renames
  merge: List<Text>,   // let this renamed key's own translations mix with its old key's
  ours: List<Text>,    // settle this key in favor of this checkout
  keep: List<Text>,    // these lines are right for the key's English as it is now
  revert: List<Text>,  // put these lines back to the approved text before the present one
  dry_run: Bool,       // say what would happen, and change nothing
}

SyncOptions is cli.Cli {
  folder as "--folder DIR",
  rename as "--rename OLD=NEW",
  merge as "--merge KEY",
  ours as "--ours KEY",
  keep as "--keep LANGUAGES:KEY",
  revert as "--revert LANGUAGES:KEY"
}

// Every command changes the service through here. `change` may be called more than once, and the
// result and the findings are from the call that the service accepted.
fn change_catalog<T>(
  is_dry_run: Bool,
  change: fn(edit Catalog, edit List<Finding>) -> T fails Failure,
) -> (T, List<Finding>) {
  remote = service.from_env()
  for _ in 0..max_attempts {
    before = remote.fetch()
    var after = copy before, findings = List<Finding>()
    outcome = change(edit after, edit findings)
    versions.retire_unused(edit after, edit findings)
    if is_dry_run or remote.submit(before, after) { return (outcome, findings) }
  }

  fail Failure.service_failed("the catalog keeps changing, so try again later")
}

fn run_sync(options: SyncOptions) -> List<Finding> {
  claim if options.dry_run {
    service.Service.submit never called and workspace.Workspace.write never called
  }

  // What's submitted is what was planned, so it has each renamed key's translations.
  claim before service.Service.submit(_, fetched, submitted) {
    last sync.plan(_, checkout, chosen, _) returned _
      and every key, old_key in checkout.renames(chosen) {
        submitted.has_history_of(key, fetched, old_key)
      }
  }

  // The files are only written from the plan whose changes the service has taken.
  claim before workspace.Workspace.write(_, _, written) {
    last service.Service.submit returned true
      and last sync.plan returned planned
      and identical(planned, written)
  }

  folder: Path = options.folder?.path() else "phrases"
  _lock = io.lock("{folder}/") catch e { fail Failure.bad_input("{e}") }
  local = workspace.read(folder)
  choices = Choices {
    ours: Set.of(options.ours),
    renames: renames.parse(options.rename),
    unrelated: options.unrelated,
    merged: Set.of(options.merge),
    kept: named_lines.parse("--keep", options.keep, local.checkout.english),
    reverted: named_lines.parse("--revert", options.revert, local.checkout.english),
  }

  named_lines.check_for_overlap(choices.kept, choices.reverted)
  (plan, findings) = change_catalog(options.dry_run, (edit catalog, edit found) => {
    sync.plan(edit catalog, local.checkout, choices, edit found)
  })

  if not options.dry_run {
    local.write(folder, plan) catch e { fail Failure.write_failed("{e}, so run this again") }
  }

  findings
}

fn run_support(name: NewVersionName, file: Path) -> List<Finding> {
  claim if succeeds { last service.Service.submit returned true }
  claim before service.Service.submit(_, _, submitted) {
    last workspace.read_english returned shipped and submitted.versions.get(name) == shipped
  }

  english = workspace.read_english(file)
  (_, findings) = change_catalog(false, (edit catalog, edit found) => {
    versions.support(edit catalog, name, english)
    found.push(:version_supported(name))
  })

  findings
}

fn run_drop(name: VersionName) -> List<Finding> {
  // An attempt whose reply was lost may have dropped the version already.
  var was_supported = false
  (_, findings) = change_catalog(false, (edit catalog, edit found) => {
    if versions.drop(edit catalog, name) { was_supported = true }
    found.push(if was_supported { :version_dropped(name) } else { :version_unknown(name) })
  })

  findings
}

fn run_versions() -> List<Finding> {
  service.from_env().fetch().versions.keys().sorted().map(name => Finding.version_supported(name))
}

fn run_links() -> List<Finding> {
  listed = service.from_env().fetch().links.list().map(link => Finding.link(link))
  listed.sorted_by(finding => finding.line())
}

fn run_unlink(key: Str) -> List<Finding> {
  // This is only asked once, since an attempt whose reply was lost may have unlinked the key.
  if not service.from_env().fetch().links.has(key) { return [:not_linked(key)] }
  (_, findings) = change_catalog(false, (edit catalog, edit found) => {
    catalog.links.remove(key)
    found.push(:unlinked(key))
  })

  findings
}

fn run(command: Command) -> List<Finding> {
  match command {
    :sync(options) => run_sync(options)
    :support(name, file) => run_support(name, file.path())
    :drop(name) => run_drop(name)
    :versions => run_versions()
    :links => run_links()
    :unlink(key) => run_unlink(key)
  }
}

fn main() -> u8 {
  options = cli.read<Options>("phrase-exchange") catch e { return cli.report(e) }
  findings = run(options.command) catch e {
    return io.report(failure.exit_code(e), "phrase-exchange: {system.unquoted_line(e.message())}")
  }

  for finding in findings { Console.print(printf.replace_control_chars(finding.line())) }

  if findings.any(finding => finding.needs_attention()) { 1 } else { 0 }
}
