// \begin and \end. Only statements and proofs are tracked, and other environments are just text.
part of reader

type OpenEnvironment { name: Text, place: Place }

fn Reader.begin(edit self, edit input: Input, name: Str, place: Place) {
  if name == "document" { return @begin_document(place) }
  (form, heading) = @form_of(name) else return
  title = @read_title(edit input)
  @outline.open(Block { form, place, heading, title })
  @open_environments.push(OpenEnvironment { name, place })
}

fn Reader.end(edit self, name: Str, place: Place) {
  if name == "document" {
    @end_document()
  } else if @open_environments.find_last_where(open => open.name == name) is some(depth) {
    @abandon_environments(depth + 1)
    @open_environments.truncate(depth)
    @outline.close()
  } else if @form_of(name) is not none {
    @report(place, :unopened(name))
  }
}

// Nothing in the preamble is printed, so whatever looked like part of the paper there is dropped.
fn Reader.begin_document(edit self, place: Place) {
  @open_documents += 1
  if @open_documents > 1 { return }
  @outline = Outline(place)
  @open_environments.clear()
}

// An included file may be a document of its own, as with the subfiles package.
fn Reader.end_document(edit self) {
  if @open_documents <= 1 {
    @is_finished = true
  } else {
    @open_documents -= 1
    @file().is_finished = true
  }
}

// Closes and reports all but the outermost `depth` environments.
fn Reader.abandon_environments(edit self, depth: Size) {
  for open in @open_environments.split_off(depth) {
    @report(open.place, :unclosed("\\begin\{{open.name}}"))
    @outline.close()
  }
}
