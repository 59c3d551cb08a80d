// Reads a paper's LaTeX from start to end, and builds its outline.
part environments

import ../outline { Block, Form, Outline }
import ../place { Place }
import ../problem { Fault, Problem }
import ../prose { Prose }
import ../roles
import ./commands { Command, command_named }
import ./inline as running_text
import ./input { Input }
import ./lexer { Token }

pub data Document { blocks: List<Block>, problems: List<Problem> }

type Reader {
  outline: Outline,
  problems: List<Problem> = [],
  open_environments: List<OpenEnvironment> = [],
  is_in_document: Bool = false,
  is_finished: Bool = false,
}

pub fn read_paper(name: Str, contents: [u8]) -> Document {
  var reader = Reader { outline: Outline(Place { file: Frozen.of(name), line: 1 }) }
  reader.read_file(name, contents)
  reader.abandon_environments(0)
  Document { blocks: reader.outline.blocks, problems: reader.problems }
}

fn Reader.read_file(edit self, name: Str, contents: [u8]) {
  var input = Input.of_file(name, contents)
  while not @is_finished {
    token = input.next() else break
    @read_token(edit input, token) catch problem { @problems.push(problem) }
  }
}

fn Reader.read_token(edit self, edit input: Input, token: Token) {
  command = if token.kind is :command(name) { command_named(name) } else { none }
  match command {
    some(:begin) => @begin(edit input, lexer.spelling(input.argument()), token.place)
    some(:end) => @end(lexer.spelling(input.argument()), token.place)
    some(:section(depth)) => {
      title = running_text.prose_of(running_text.main_argument(edit input))
      @outline.start_section(depth, token.place, title)
    }
    else => running_text.add_token(edit @outline.body(), edit input, token)
  }
}

fn Reader.report(edit self, place: Place, take fault: Fault) {
  @problems.push(Problem { place, fault })
}
