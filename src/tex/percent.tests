// Where a percent sign begins a comment.
import ./reader { Grouping, references_in }

// Each ' stands for a backtick.
table Category | code: Str                    | is_comment: Bool? {
  other        | `\catcode'\%=12 `            | false
  spaced       | `\catcode '\% = 11\relax`    | false
  numbered     | `\catcode37=12 `             | false
  active       | `\catcode'\%\active`         | false
  by_latex     | `\@makeother\%`              | false
  comment      | `\catcode'\%=14 `            | true
  saved        | `\catcode'\%=\saved`         | true
  another      | `\catcode'\#=12 `            | none
  asked        | `\ifnum\catcode'\%=12 \fi`   | none
  skipped      | `\iffalse\catcode'\%=12 \fi` | none
}

type CategoryAct = open(Grouping) | close | set(Category)

test "a percent sign begins a comment just where it does in TeX" (acts: List<CategoryAct>) {
  var source = `\newenvironment{own}{\small}{\par}`, shown = List<Text>()
  var is_comment = true, open = List<(Grouping, Bool)>()
  for at, act in acts + List.filled(acts.size, CategoryAct.close) {
    match act {
      :open(grouping) => {
        source.add(grouping.opener)
        open.push((grouping, is_comment))
      }
      :close => if open.pop() is some((grouping, outer)) {
        source.add(grouping.closer)
        is_comment = outer
      }
      :set(category) => {
        source.add(category.code.replace("'", "`"))
        is_comment = category.is_comment else is_comment
      }
    }

    source.add(" x%\\ref\{{at}}\n")
    if not is_comment { shown.push("{at} a.tex:{at + 1}") }
  }

  expect references_in(source).sorted() == shown.sorted()
}

test "comments come back at the end of a group or a file, and a macro can't turn them off" {
  change = Category.other.code.replace("'", "`")
  source = each(`{X}`, `\begingroup X\endgroup`, `\input{b}`, `\def\m{X}\m`).replace("X", change)
  expect references_in(source + "%\\ref\{a}\n", [("b.tex", change)]) == []
}
