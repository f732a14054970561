// phrase-exchange keeps an app's phrases in step with a translation service. TRANSLATION_URL says
// where the service is, and TRANSLATION_TOKEN is its token.
import cli
import io
import printf
import system
import ./catalog { Language }
import ./failure { Failure }
import ./language_file
import ./report { Finding }
import ./service
import ./workspace

// Syncs an app's phrases with the translation service at TRANSLATION_URL.
data Options { command: Command }

Options is cli.Cli { command as "COMMAND" }

type Command =
  | sync(SyncOptions)  // pull approved translations, and write the language files

data SyncOptions {
  folder: cli.File?,  // where en.json is, if not in ./phrases
}

SyncOptions is cli.Cli { folder as "--folder DIR" }

fn run_sync(options: SyncOptions) -> List<Finding> {
  folder: Path = options.folder?.path() else "phrases"
  english = workspace.read_english("{folder}/en.json")
  catalog = service.from_env().fetch()

  var findings = List<Finding>()
  for language in Language.all {
    file = language_file.from_service(catalog, language, english, edit findings)
    workspace.write_language_file(folder, file)
    findings.push(:coverage(language, file.lines.size, english.size))
  }

  findings
}

fn run(command: Command) -> List<Finding> {
  match command {
    :sync(options) => run_sync(options)
  }
}

fn main() -> u8 {
  options = cli.read<Options>("phrase-exchange") catch e { return cli.report(e) }
  findings = run(options.command) catch e {
    return io.report(failure.exit_code(e), "phrase-exchange: {system.unquoted_line(e.message())}")
  }

  for finding in findings { Console.print(printf.replace_control_chars(finding.line())) }

  if findings.any(report.needs_attention) { 1 } else { 0 }
}
