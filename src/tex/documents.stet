// Where a document begins and ends, be it the paper or one that the paper includes.
part of reader

// Nothing in the preamble is printed, so whatever looked like part of the paper there is dropped.
fn Reader.begin_document(edit self, place: Place) {
  // Each branch of a conditional may have one.
  if @open_documents.last()?.file == place.file { return }
  is_preamble = not @has_document and not @is_inner_document(place)
  @open_documents.push(place)
  if @has_document { @expander.enter("document", place) } else { @expander.forget_groups() }
  @has_document = true
  if not is_preamble { return }
  @outline = Outline(place)
  @open_environments.clear()
  @restatables.clear()
}

// Whether a document that begins here is included in the paper, and isn't the paper itself. A
// chapter that's checked by itself has no document, but may include a figure that has.
fn Reader.is_inner_document(self, place: Place) -> Bool {
  @open_files.size > 1
    and @open_documents.last()?.file != place.file
    and (@has_document or @has_labeled_statement())
}

fn Reader.has_labeled_statement(self) -> Bool {
  @outline.blocks.any(block => block.form is :statement(_) and prose.labels(block.body).size > 0)
}

// An included file may be a document of its own, as with the subfiles package.
fn Reader.end_document(edit self, edit input: Input, place: Place) {
  if @open_files.size == 1 {
    if not @open_documents.is_empty() { @open_documents.remove(0) }
    while input.next_if(token => token.is_command("par")) is not none {}
    is_in_branch = input.peek()?.kind is some(:close) or @expander.is_closed_later(input)
    if not (is_in_branch and @may_be_skipped(edit input)) { @is_finished = true }
    return
  }

  @expander.leave("document")
  begun = @open_documents.pop()
  if @may_be_skipped(edit input) { return }
  is_inner = begun?.file == place.file or not @open_documents.is_empty()

  // The branch that included this file may be skipped too.
  if is_inner or @expander.is_undecided() {
    @file().is_finished = true
  } else {
    @is_finished = true
  }
}

// A patch may only name the command, as in \appto\enddocument{…} or \pretocmd{\enddocument}{…}.
fn Reader.end_bare_document(edit self, edit input: Input, place: Place) {
  next = input.peek()?.kind
  is_named = next is some(:open) or (next is some(:close) and not @expander.is_undecided())
  if @has_document and not is_named { @end_document(edit input, place) }
}
