// What an editor may call each statement.
import printf
import ./catalog { Catalog }

pub type Names {
  catalog: Catalog,
  unlabeled: Map<Text, List<Size>>,  // The statements with no label, by place.
}

pub fn Names.new(take catalog: Catalog) -> Names {
  var unlabeled = Map<Text, List<Size>>()
  for number, statement in catalog.statements {
    if statement.label is not none { continue }

    // An editor copies the place from the report, which shows no control characters.
    unlabeled.get_or_insert(printf.replace_control_chars("{statement.place}"), []).push(number)
  }

  Names { catalog, unlabeled }
}

pub fn Names.statement_called(self, name: Str) -> Size? {
  if @catalog.statement_labeled(name) is some(number) { return number }
  [only] = try @unlabeled.get(name) else return none
  only
}
