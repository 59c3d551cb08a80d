// \input and its relatives.
part of reader

type OpenFile {
  identity: Text,
  folder: Text,  // Where \import has said to look first. It's empty, or ends with a slash.
  outer_conditionals: Size,
  is_finished: Bool = false,
}

// These come with TeX itself, and hold nothing of a paper's.
const stock_files: List<Text> = [
  "xy", "xypic", "epsf", "glyphtounicode", "amssym", "amssym.def", "cyracc.def", "pdfcolor",
]

fn Reader.read_source(edit self, source: Source, folder: Str) {
  @files[source.name] = source.local_name
  if formats.foreign_format(source.contents) is some(format) {
    return @report(Place { file: Frozen.of(source.name), line: 1 }, :wrong_format(format))
  }

  outer_conditionals = @expander.open_conditionals()
  @open_files.push(OpenFile { identity: source.identity, folder, outer_conditionals })
  (may_have_ended, has_comments) = (@expander.may_have_ended, @expander.has_comments)
  var input = Input.of_file(source.name, source.contents)
  while not @is_finished and not @file().is_finished {
    {
      token = @expander.next(edit input) else break
      @read_token(edit input, token)
    } catch problem {
      if problem.fault is :endless_macro { @is_finished = true }
      @problems.push(problem)
    }
  }

  @expander.close_conditionals(outer_conditionals)
  @expander.may_have_ended = may_have_ended
  @expander.has_comments = has_comments
  _ = @open_files.pop()
}

// A command that would end the file is ignored if TeX may not get to it. One that's the last in its
// braces may be an argument of a macro such as \ifthenelse.
fn Reader.may_be_skipped(self, edit input: Input) -> Bool {
  @expander.is_undecided(@file().outer_conditionals)
    or input.next_if(token => token.kind is :close) is not none
}

fn Reader.file(self) -> edit OpenFile { @open_files[@open_files.size - 1] }

fn Reader.include(edit self, edit input: Input, style: IncludeStyle, place: Place) {
  var folder = copy @file().folder
  if style is :import | :subimport {
    given = @spell_argument(edit input).trim_suffix("/")
    if style is :import { folder.clear() }
    if not given.is_empty() { folder.add("{given}/") }
  }

  name = @expander.spell(file_name(edit input)).trim_chars("\"")

  // The arguments that follow are a choice.
  if style is :if_exists {
    input.put_back([Token { kind: :command("IfFileExists"), place }])
  }

  source = @find_source([folder + name, name], place) else {
    // A package's own includes are mostly optional settings, or parts of TeX.
    is_optional =
      style is :if_exists or [".sty", ".cls"].any(kind => @file().identity.ends_with(kind))
    if is_optional or stock_files.has(name.trim_suffix(".tex")) { return }
    wanted = if style is :import | :subimport { folder + name } else { name }
    return @report(place, :unreadable(wanted, "no such file"))
  }

  if style is :subfile and name.cut_last('/') is (below, some(_)) { folder.add("{below}/") }
  if @open_files.any(open => open.identity == source.identity) {
    return @report(place, :unreadable(name, "it includes itself"))
  }

  @read_source(source, folder)
}

fn Reader.use_packages(edit self, edit input: Input, place: Place) {
  given = lexer.spelling(input.optional_argument() else []).replace(" ", "")
  for package in @spell_argument(edit input).split(',').map(part => "{part.trim()}.sty") {
    if package == "standalone.sty" {
      @reads_inner_preambles = @reads_inner_preambles
        or given.split(',').any(option => option is "subpreambles" | "subpreambles=true")
    }

    if not @packages.has(package) { @expander.load_package(package) }
    if @find_package(package, place) is some(source) { @read_source(source, "") }
  }
}

// TeX skips the class and the preamble of a document that's included in another.
fn Reader.use_class(edit self, edit input: Input, place: Place) {
  name = @spell_argument(edit input)
  if @is_inner_document(place) and not @reads_inner_preambles and input.skip_to_document() {
    return
  }

  if @has_document { return }
  source = @find_package("{name}.cls", place) else return
  was_in_class = replace(edit @expander.is_in_class, true)
  @read_source(source, "")
  @expander.is_in_class = was_in_class
}

// A package or a class that's beside the paper may hold its macros, and is read once. Any other is
// part of TeX.
fn Reader.find_package(edit self, file: Text, place: Place) -> Source? {
  if @packages.has(file) { return none }
  @packages.add(file)
  @find_source([file], place)
}

// TeX's own \input takes a name with no braces, which ends at a space.
fn file_name(edit input: Input) -> List<Token> {
  var tokens = List<Token>()
  if input.next_if(token => token.kind is :character(_)) is some(first) {
    tokens.push(first)
    while input.next() is some(token) {
      if token.kind is not :character(_) {
        input.put_back([token])
        break
      }

      tokens.push(token)
    }
  } else {
    tokens = input.argument()
  }

  tokens
}

// Tries each name with .tex after it and then without, as TeX does. A file that's there but can't
// be read is a failure, and no reason to try the next.
fn Reader.find_source(self, names: [Text], place: Place) -> Source? {
  for name in names {
    for full_name in ["{name}.tex", name] {
      match Sources.open(full_name) {
        :found(source) => return source
        :missing => {}
        :unreadable(reason) => fail Problem { place, fault: :unreadable(name, reason) }
        :failed(error) => fail Problem { place, fault: :failed_read(name, error) }
        :timed_out | :canceled | :malformed => fail Problem {
          place,
          fault: :unreadable(name, "the read was cut off"),
        }
      }
    }
  }

  none
}
