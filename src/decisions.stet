// Reads the file in which an editor keeps decisions about a paper, one on each line.
import unicode
import ./place { Place }
import ./tex/formats

// What a decision asks for. A statement goes by its name in the file, and later by its number.
pub type Change<Name> =
  | ignore(Name, Name)   // The first one's citations of the second are only mentions.
  | link(Name, Name)     // The first uses the second with no reference.
  | credit(Name)         // It's credited to another paper.
  | accept(Name)         // It needs no written proof.
  | declare(Name, Name)  // The first assumes the second, a conjecture, in words.

pub fn Change.word(self) -> Str {
  match self {
    :ignore(_, _) => "ignore"
    :link(_, _) => "link"
    :credit(_) => "credit"
    :accept(_) => "accept"
    :declare(_, _) => "declare"
  }
}

// The statement that it's about, and any other that it names.
pub fn statements_of(change: Change<Size>) -> (Size, Size?) {
  match change {
    :ignore(from, to) | :link(from, to) | :declare(from, to) => (from, to)
    :credit(number) | :accept(number) => (number, none)
  }
}

pub data Decision {
  place: Place,
  change: Change<Text>,
  count: Int = 1,  // How many citations an `ignore` is about.
  reason: Text,
}

// Every decision's place is in the file of this name.
pub spec fn are_in(decisions: [Decision], file_name: Str) -> Bool {
  every decision in decisions { decision.place.file.value == file_name }
}

pub type DecisionFile {
  pub readonly name: Text,        // What reports call it.
  pub readonly local_name: Text,  // Its name as seen from the paper's folder.
  pub readonly decisions: List<Decision>,
}
  claim are_in(@decisions, @name)

pub fn DecisionFile.new(
  name: Str,
  local_name: Str,
  take decisions: List<Decision>,
) -> DecisionFile {
  proved require are_in(decisions, name)

  DecisionFile { name, local_name, decisions }
}

pub table Mistake | message: LogLine {
  bad_word        | "a decision begins with ignore, link, credit, accept or declare"
  bad_count       | "only ignore takes a count, which is a whole number from 1 up"
  no_name         | "expected a statement's name in braces"
  unclosed_name   | "a name's braces are never closed"
  no_reason       | "a decision needs a reason"
}

pub data BadLine { place: Place, mistake: Mistake }

// Fails at the first line that isn't a decision, a comment or blank.
pub fn parse(file_name: Str, contents: [u8]) -> List<Decision> {
  claim if succeeds { are_in(result, file_name) }

  file = Frozen.of(copy file_name)
  var decisions = List<Decision>()
  for index, written in formats.decode(contents).lines() {
    line = unicode.trim(written)
    if line.is_empty() or line.starts_with("#") { continue }
    place = Place { file, line: index + 1 }
    decision = parse_line(line, place) catch mistake { fail BadLine { place, mistake } }
    decisions.push(decision)
  }

  decisions
}

fn parse_line(line: Str, place: Place) -> Decision {
  lead = line.cut('{').0
  words = unicode.words(lead).list()
  var rest = line[lead.size..]
  change: Change<Text> = match words.first() else "" {
    "ignore" => :ignore(take_name(edit rest), take_name(edit rest))
    "link" => :link(take_name(edit rest), take_name(edit rest))
    "credit" => :credit(take_name(edit rest))
    "accept" => :accept(take_name(edit rest))
    "declare" => :declare(take_name(edit rest), take_name(edit rest))
    else => fail Mistake.bad_word
  }

  count = match words {
    [_] => 1
    ["ignore", digits] if digits.parse_digits(10) is some(number) and number >= 1 => number
    else => fail Mistake.bad_count
  }

  if rest.is_empty() { fail Mistake.no_reason }
  Decision { place, change, count, reason: rest }
}

// Takes a name in braces, and any spaces after it, off the front of `rest`.
fn take_name(edit rest: Str) -> Text {
  if not rest.starts_with("\{") { fail Mistake.no_name }
  var depth = 0
  for at, byte in rest.bytes {
    if byte == '{' { depth += 1 }
    if byte == '}' { depth -= 1 }
    if depth == 0 {
      name = copy rest[1..at]
      rest = unicode.trim(rest[at + 1..])
      return name
    }
  }

  fail Mistake.unclosed_name
}
