// Reads a paper's LaTeX from start to end, and builds its outline.
part blocks, collectors, documents, environments, includes, theorems

import ../outline { Block, Form, Outline }
import ../place { Place }
import ../place_style { Files }
import ../problem { Fault, Problem }
import ../prose { Label, Prose }
import ../roles { Noun, Role }
import ../sources { Source, Sources }
import ../words { words_of }
import ./commands { Command, IncludeStyle, Syntax }
import ./definitions { Definition }
import ./expander { Expander }
import ./formats
import ./formulas { Formulas }
import ./inline as running_text
import ./input { Input }
import ./lexer { Token }
import ./macros { Macro }
import ./options
import ./visibility { Certainty, Environment, Visibility }

pub data Document { blocks: List<Block>, problems: List<Problem>, files: Files }

type Reader {
  outline: Outline,
  chosen_roles: Map<Text, Role>,
  declarations: Map<Text, Declaration> = Map(),
  lists: Set<Text> = Set(),
  restatables: Map<Text, Size> = Map(),  // The block that each such command prints again.
  packages: Set<Text> = Set(),  // The files of those that have been looked for, and of classes.
  collected: List<Token> = [],  // What \BODY stands for, if a definition leaves it to a macro.
  expander: Expander = Expander(),
  formulas: Formulas = Formulas(),
  problems: List<Problem> = [],
  files: Files = Map(),
  open_environments: List<OpenEnvironment> = [],
  open_files: List<OpenFile> = [],
  open_documents: List<Place> = [],
  has_document: Bool = false,
  reads_inner_preambles: Bool = false,  // The standalone package has an option for that.
  is_finished: Bool = false,
}

// `chosen_roles` overrides what would be made of the environments that it names.
pub fn read_paper(main_file: Source, chosen_roles: Map<Text, Role> = Map()) -> Document {
  start = Place { file: Frozen.of(main_file.name), line: 1 }
  var reader = Reader { outline: Outline(start), chosen_roles }
  reader.read_source(main_file, "")
  reader.abandon_environments(0)
  for place in reader.open_documents {
    reader.problems.push(Problem { place, fault: :unclosed(`\begin{document}`) })
  }

  // Any text at all can be read as TeX, so this is what stops a web page or an empty file.
  if not reader.has_document and reader.outline.blocks.size == 1 and reader.problems.is_empty() {
    reader.report(start, :no_paper)
  }

  Document { blocks: reader.outline.blocks, problems: reader.problems, files: reader.files }
}

fn Reader.read_token(edit self, edit input: Input, token: Token) {
  match commands.command_of(token) {
    some(:begin) => @begin(edit input, @spell_argument(edit input), token)
    some(:end) => @end(edit input, @spell_argument(edit input), token)
    some(:section(depth)) => {
      tokens = running_text.main_argument(edit input)
      @expander.enter("section", token.place)
      title = @prose_of(tokens)
      @expander.leave("section")
      @formulas.follow(:new_block)
      @outline.start_section(depth, token.place, title)
    }
    some(:include(style)) => @include(edit input, style, token.place)
    some(:include_pages) => {
      @report(
        token.place,
        :unreadable(@spell_argument(edit input), "a PDF's pages can't be checked"),
      )
    }
    some(:end_input) => if @may_be_skipped(edit input) {
      @expander.may_have_ended = true
    } else {
      @file().is_finished = true
    }
    some(:end_document) => @end_bare_document(edit input, token.place)
    some(:declare_theorem) => @declare_theorem(edit input, token)
    some(:declare_by_options) => @declare_by_options(edit input, token.place)
    some(:declare_box) => @declare_box(edit input)
    some(:theorem_style) => @expander.define_constant(style_macro, input.argument())
    some(:declare_list) => @lists.add(@spell_argument(edit input))
    some(:define_environment(syntax)) => @define_environment(edit input, syntax, token)
    some(:define_collector) => @define_collector(edit input, token)
    some(:end_of_proof) => @end_bare_environment("proof")
    some(:use_package) => @use_packages(edit input, token.place)
    some(:use_class) => @use_class(edit input, token.place)
    some(:hide_environment) => @ask_for(@spell_argument(edit input), :skipped, token)
    some(:show_environment) => @show(@spell_argument(edit input))
    none if token.is_command("BODY") => input.put_back(replace(edit @collected, []))
    none if token.kind is :command(name) and expander.environment_left(name) is some(left) =>
      @leave(left)
    none if token.kind is :command(name) => {
      @formulas.read_command(edit @outline.body(), edit input, name, token.place)
      @read_bare_environment(edit input, name, token.place)
    }
    else => running_text.add_token(edit @outline.body(), edit @expander, edit input, token)
  }
}

fn Reader.prose_of(edit self, tokens: [Token]) -> Prose {
  running_text.prose_of(edit @expander, tokens)
}

fn Reader.spell_argument(edit self, edit input: Input) -> Text {
  @expander.spell(running_text.main_argument(edit input))
}

fn Reader.report(edit self, place: Place, take fault: Fault) {
  @problems.push(Problem { place, fault })
}
