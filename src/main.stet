import cli
import io
import system
import ./decisions { DecisionFile }
import ./export
import ./report { Report }
import ./roles { Role }
import ./sources { Sources, Submission }
import ./tex/reader { Document }

// Maps which results each proof in a LaTeX paper cites, and reports circular arguments, missing
// proofs and undeclared conjectures. Exits with 0 if there's nothing to report, with 1 if there is,
// and with 2 if the paper or the decisions couldn't be read in full.
data Options {
  paper: cli.File,  // the paper's main .tex file
  map: Bool,  // list every statement and what its proof cites, before the findings
  json: Bool,  // print the map and the findings as JSON
  short: Bool,  // write each place with no folders, unless they tell two files apart
  decisions: cli.File?,  // apply an editor's decisions from FILE, and report those that are stale
  root: cli.File?,  // allow included files anywhere in DIR, and not just in the paper's folder
  results: List<Text> = [],  // treat the environment ENV as a result, which needs a proof
  conjectures: List<Text> = [],  // treat ENV as a conjecture
  givens: List<Text> = [],  // treat ENV as a statement that needs no proof
}

Options is cli.Cli {
  paper as "PAPER",
  decisions as "--decisions FILE",
  root as "--root DIR",
  results as "--result ENV",
  conjectures as "--conjecture ENV",
  givens as "--given ENV"
}

fn Options.chosen_roles(self) -> Map<Text, Role> {
  var chosen = Map<Text, Role>()
  for name in @givens { chosen[name] = :observation }
  for name in @results { chosen[name] = :result }
  for name in @conjectures { chosen[name] = :conjecture }
  chosen
}

// A mistake in the decisions is reported before any in the paper.
fn read_inputs(options: Options) -> (Document, DecisionFile?) {
  file = options.decisions else return (read_paper(options).0, none)
  name = file.text()
  listed = decisions.parse(name, sources.read_source(name, file.path()).contents)
  (document, submission) = read_paper(options)
  local_name = submission.local_name(name, "{file.setting().parent_folder()}")
  (document, DecisionFile(name, local_name, listed))
}

fn read_paper(options: Options) -> (Document, Submission) {
  main_file = sources.read_source(options.paper.text(), options.paper.path())
  folder: Path = "{options.paper.setting().parent_folder()}"
  submission = Submission(options.root?.path() else folder, folder)
  document = with Sources = submission { reader.read_paper(main_file, options.chosen_roles()) }
  (document, submission)
}

fn output(found: Report, options: Options) -> Text {
  claim if options.json {
    result == export.json_text(found)
  } else {
    result.ends_with(found.findings_text())
  }

  if options.json { return export.json_text(found) }
  if options.map { "{found.map_text()}\n{found.findings_text()}" } else { found.findings_text() }
}

fn main() -> u8 {
  // Only a paper that was read in full, and has nothing to report, exits with 0. So does --help.
  claim if result == 0 {
    cli.report called or any Report.new(_, _, _) returned found { found.finding_count() == 0 }
  }

  claim every Report.new(_, _, _) returned found {
    result == 3
      or result == if found.is_misread() { 2 } else if found.finding_count() > 0 { 1 } else { 0 }
  }

  // The report is printed whole, and nothing else is, unless the exit code says that it was lost.
  claim before output(shown, _) {
    last Report.new(_, _, _) returned found and identical(shown, found)
  }

  claim Report.new never called
    or result == 3
    or any output(_, _) returned text { io.printed() == text.bytes }

  options = cli.read<Options>("proofmap") catch e { return cli.report(e) }
  (document, decided) = read_inputs(options) catch e {
    return match e {
      io.Error(reason) => io.report(2, "proofmap: {reason}")
      decisions.BadLine(bad) =>
        io.report(2, "proofmap: {system.unquoted_line("{bad.place}")}: {bad.mistake.message}")
      sources.NoFolder(_) => io.report(
        2,
        "proofmap: the paper is a pipe or a device, so the files beside it can't be found",
      )
      sources.OutsideRoot(_) => cli.report(cli.invalid("proofmap", "the paper isn't inside --root"))
    }
  }

  found = Report(document, decided, is_short: options.short)
  io.with_stdout(add => add(output(found, options))) catch e {
    return io.report(3, "proofmap: the output is incomplete: {e}")
  }

  found.verdict().exit_code
}
