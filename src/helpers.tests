// Lets a test write a small paper, and compare what's made of it as text.
import ./audit
import ./link { Linked }
import ./paper { Paper }
import ./sources { Source, Sources }
import ./tex/reader { Document }

type Shelf { files: Map<Text, Text>, folder: Text }

Shelf is Sources {
  fn open(self, name: Str) -> Sources.open {
    text = @files.get(name) else return :missing
    :found(Source { name: @folder + name, local_name: name, identity: name, contents: text.bytes })
  }
}

// Reads `source` as the file a.tex, which may include the others. Their places begin with `folder`.
pub fn document_of(source: Str, others: [(Str, Str)] = [], folder: Str = "") -> Document {
  var files = Map.of(others, ((name, text)) => (copy name, copy text))
  files["a.tex"] = source
  with Sources = Shelf { files, folder } {
    reader.read_paper(Source {
      name: "{folder}a.tex",
      local_name: "a.tex",
      identity: "a.tex",
      contents: source.bytes,
    })
  }
}

pub fn stated(environment: Str, label: Str, body: Str = "Text.") -> Text {
  "\\begin\{{environment}}\\label\{{label}} {body} \\end\{{environment}}"
}

pub fn proved(body: Str) -> Text { "\\begin\{proof} {body} \\end\{proof}" }

pub fn titled_proof(title: Str, body: Str = "Text.") -> Text {
  "\\begin\{proof}[{title}] {body} \\end\{proof}"
}

pub fn linked(lines: [Str], others: [(Str, Str)] = []) -> Linked {
  document = document_of(lines.join("\n"), others)
  found = link.link(document.blocks)
  Linked { ..found, problems: document.problems + found.problems }
}

fn label_of(paper: Paper, number: Size) -> Text { paper.statements[number].label else "?" }

// Each citation, as in "a>b@3" if the proof of a refers to b on line 3.
pub fn citations(lines: [Str]) -> List<Text> {
  paper = linked(lines).paper
  audit.audit(paper).citations.map(citation => {
    "{label_of(paper, citation.from)}>{label_of(paper, citation.to)}@{citation.place.line}"
  })
}

pub fn unproved(lines: [Str]) -> List<Text> {
  paper = linked(lines).paper
  audit.audit(paper).unproved.map(number => label_of(paper, number))
}

pub fn reliant(lines: [Str]) -> List<Text> {
  paper = linked(lines).paper
  audit.audit(paper).reliances.map(reliance => label_of(paper, reliance.statement))
}

// Each problem, as its place and its message. A place in a.tex is given by its line alone.
pub fn problems(lines: [Str], others: [(Str, Str)] = []) -> List<Text> {
  linked(lines, others).problems.map(problem => {
    "{problem.place}: {problem.fault.message(:full)}".trim_prefix("a.tex:")
  })
}

pub const unattached = `can't tell which statement this proves; name it with \ref in the title`
