// What an editor may call each statement.
import printf
import ./catalog { Catalog }
import ./place_style { PlaceStyle }

// The statements with no label, by their places as one style writes them.
type Unlabeled = Map<Text, List<Size>>

pub type Names { catalog: Catalog, by_full_place: Unlabeled, by_short_place: List<Unlabeled> }

// A full place is always a name, and so is a place in one of `short_styles`.
pub fn Names.new(take catalog: Catalog, short_styles: [PlaceStyle] = []) -> Names {
  by_full_place = unlabeled_in(catalog, :full)
  by_short_place = short_styles.map(style => unlabeled_in(catalog, style))
  Names { catalog, by_full_place, by_short_place }
}

fn unlabeled_in(catalog: Catalog, style: PlaceStyle) -> Unlabeled {
  var unlabeled = Map<Text, List<Size>>()
  for number, statement in catalog.statements {
    if statement.label is not none { continue }

    // An editor copies the place from the report, which shows no control characters.
    place = printf.replace_control_chars(style.spell(statement.place))
    unlabeled.get_or_insert(place, []).push(number)
  }

  unlabeled
}

pub fn Names.statement_called(self, name: Str) -> Size? {
  if @catalog.statement_labeled(name) is some(number) { return number }
  if @by_full_place.get(name) is some([only]) { return only }
  for unlabeled in @by_short_place {
    if unlabeled.get(name) is some([only]) { return only }
  }

  none
}

// No label or full place stops working, or passes to another statement, because of --short.
pub proof fn short_places_only_add_names(catalog: Catalog, short_styles: [PlaceStyle], name: Text) {
  claim if Names(catalog).statement_called(name) is some(number) {
    Names(catalog, short_styles).statement_called(name) == number
  }
}
