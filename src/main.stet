// phrase-exchange keeps an app's phrases in step with a translation service. TRANSLATION_URL says
// where the service is, and TRANSLATION_TOKEN is its token.
import cli
import io
import printf
import system
import ./catalog { Catalog }
import ./failure { Failure }
import ./report { Finding }
import ./service
import ./sync { Choices }
import ./workspace

// How often to plan afresh when somebody else changes the catalog first.
const max_attempts = 8

// Syncs an app's phrases with the translation service at TRANSLATION_URL.
data Options { command: Command }

Options is cli.Cli { command as "COMMAND" }

type Command =
  | sync(SyncOptions)  // push the English, pull approved translations and write the language files

data SyncOptions {
  folder: cli.File?,  // where en.json is, if not in ./phrases
  ours: List<Text>,   // settle this key in favor of this checkout
  dry_run: Bool,      // say what would happen, and change nothing
}

SyncOptions is cli.Cli { folder as "--folder DIR", ours as "--ours KEY" }

// Every command changes the service through here. `change` may be called more than once, and the
// result and the findings are from the call that the service accepted.
fn change_catalog<T>(
  is_dry_run: Bool,
  change: fn(edit Catalog, edit List<Finding>) -> T fails Failure,
) -> (T, List<Finding>) {
  remote = service.from_env()
  for _ in 0..max_attempts {
    before = remote.fetch()
    var after = copy before, findings = List<Finding>()
    outcome = change(edit after, edit findings)
    if is_dry_run or remote.submit(before, after) { return (outcome, findings) }
  }

  fail Failure.service_failed("the catalog keeps changing, so try again later")
}

fn run_sync(options: SyncOptions) -> List<Finding> {
  folder: Path = options.folder?.path() else "phrases"
  _lock = io.lock("{folder}/") catch e { fail Failure.bad_input("{e}") }
  checkout = workspace.read(folder)
  choices = Choices { ours: Set.of(options.ours) }
  (plan, findings) = change_catalog(options.dry_run, (edit catalog, edit found) => {
    sync.plan(edit catalog, checkout, choices, edit found)
  })

  if not options.dry_run {
    workspace.write(folder, plan) catch e { fail Failure.write_failed("{e}, so run this again") }
  }

  findings
}

fn run(command: Command) -> List<Finding> {
  match command {
    :sync(options) => run_sync(options)
  }
}

fn main() -> u8 {
  options = cli.read<Options>("phrase-exchange") catch e { return cli.report(e) }
  findings = run(options.command) catch e {
    return io.report(failure.exit_code(e), "phrase-exchange: {system.unquoted_line(e.message())}")
  }

  for finding in findings { Console.print(printf.replace_control_chars(finding.line())) }

  if findings.any(finding => finding.needs_attention()) { 1 } else { 0 }
}
