// What an editor may call each statement.
import printf
import ./catalog { Catalog }
import ./place_style { PlaceStyle }

// The statements with no label, by their places as one style writes them.
type Unlabeled = Map<Text, List<Size>>

pub type Names {
  catalog: Catalog,
  by_printed_place: Unlabeled,
  by_full_place: Unlabeled,
  by_bare_place: Unlabeled,
}

// `style` is the one in which the report is written.
pub fn Names.new(take catalog: Catalog, style: PlaceStyle = :full) -> Names {
  Names {
    by_printed_place: unlabeled_in(catalog, style),
    by_full_place: unlabeled_in(catalog, :full),
    by_bare_place: unlabeled_in(catalog, style.bare()),
    catalog,
  }
}

fn unlabeled_in(catalog: Catalog, style: PlaceStyle) -> Unlabeled {
  var unlabeled = Map<Text, List<Size>>()
  for number, statement in catalog.statements {
    if statement.label is not none { continue }

    // An editor copies the place from the report, which shows no control characters.
    place = printf.replace_control_chars(style.spell(statement.place))
    unlabeled.get_or_insert(place, []).push(number)
  }

  unlabeled
}

pub fn Names.statement_called(self, name: Str) -> Size? {
  if @catalog.statement_labeled(name) is some(number) { return number }
  bearers: [Size] =
    @by_printed_place.get(name) else @by_full_place.get(name) else @by_bare_place.get(name) else []
  if bearers is [only] { only } else { none }
}

// No label stops working, or passes to another statement, because of --short. Nor does a full
// place, unless that's just how the report prints the place of a statement with no label.
pub proof fn short_places_only_add_names(catalog: Catalog, style: PlaceStyle, name: Text) {
  claim if Names(catalog).statement_called(name) is some(number) {
    Names(catalog, style).statement_called(name) == number
      or (catalog.statement_labeled(name) is none and unlabeled_in(catalog, style).has(name))
  }
}
