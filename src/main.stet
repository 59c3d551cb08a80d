import cli
import io
import ./report { Report }
import ./tex/reader

// Maps which results each proof in a LaTeX paper cites, and reports circular arguments, missing
// proofs and undeclared conjectures. Exits with 0 if there's nothing to report, with 1 if there is,
// and with 2 if the paper couldn't be read in full.
data Options {
  paper: cli.File,  // the paper's main .tex file
}

Options is cli.Cli { paper as "PAPER" }

fn main() -> u8 {
  options = cli.read<Options>("proofmap") catch e { return cli.report(e) }
  contents = io.read(options.paper.path()) catch e { return io.report(2, "proofmap: {e}") }
  found = Report(reader.read_paper(options.paper.text(), contents))
  io.with_stdout(add => add(found.findings_text())) catch e {
    return io.report(3, "proofmap: the output is incomplete: {e}")
  }

  found.verdict().exit_code
}
