const names = "living_area,lot_size,age,rooms,sale_price,a,b"

// A condition that hasn't been checked against a header. It fails with any mistake of its own.
pub fn parse(typed: Str) -> Condition {
  match Draft.of(typed).meaning {
    :sound(condition) => condition
    :mistaken(mistake) => fail mistake
  }
}

// Returns the objections in words, for a row whose columns a and b hold these cells.
fn objections(typed: Str, cells: Str) -> Text {
  file = sales_file.read("{names}\n1,1,1,1,1,{cells}")
  parse(typed).objections(file.header, file.rows[0]).map(reason => reason.describe()).join("; ")
}

test "a neighbourhood, or a range of years or dates" {
  expect objections(`A = "Elm" and b >= 2020 and 2024 >= b`, " Elm ,2024") == ""
  expect objections(`a = "Elm" and b <= 2024`, "Elm,2025") == "outside the condition on a, b"
  expect objections(`a in ("Oak", "Ash")`, "Elm,") == "outside the condition on a"
  expect objections("a >= 2026-01-01 and b < 2026-01-01", "2026-01-01,2025-12-31T23:00:00Z") == ""
  expect objections("a and not b", "Yes,0") == ""
  expect objections("false", ",") == "outside the condition"
}

test "a cell is read as what it's compared with" {
  expect objections(each("a = 2134", `a = "02134"`, `a starts_with "02"`), "02134,") == ""
  expect objections("a > 900 and b = 0.1", "1.0e3,.10") == ""
  expect objections("a = 12345678901234567890123", "12345678901234567890124,") != ""
}

test "a sale with a time of day is in a range of dates that has its day" {
  in_2026 = "a >= 2026-01-01 and a <= 2026-12-31"
  expect objections(in_2026, "2026-12-31T10:00:00Z,") == ""
  expect objections(in_2026, "2025-12-31T20:00:00-05:00,") == "outside the condition on a"
}

test "two columns are compared as numbers, dates or texts" {
  expect objections("a < b", each("9,10", "2025-12-31,2026-01-01", "Ash,Elm")) == ""
  expect objections("a < b", "9,Elm") == "can't test the condition on a, b"
}

test "a cell that's blank or unreadable is named, if the row is left out" {
  expect objections("a > 5", ",") == "a is missing; outside the condition on a"
  expect objections(each("a > 5", "not a > 5", "a != 5"), each("x,", "NaN,"))
    == "a isn't a number; can't test the condition on a"
  expect objections("a > 2026-01-01 or b", "3/4/26,maybe")
    == "a isn't a date; b isn't yes or no; can't test the condition on a, b"
  expect objections("a > 5 or b = 1", "x,1") == ""
  expect objections(each("a = null", "a != 5"), ",") == ""
}

test "a blank cell passes != and not, unless it's ruled out" {
  (typed, cells) = each((`a != "family"`, "estate,"), ("not a < 2026-01-01", "2026-02-03,"))
  expect objections(typed, ",") == ""
  expect objections("{typed} and a != null", ",") == "a is missing; outside the condition on a"
  expect objections("{typed} and a != null", cells) == ""
}

test "a condition that makes no sense is refused" {
  expect parse(each("", "a =", "a = $b", "^a = 1", "(".repeat(100_000))) fails :syntax(_)
  expect parse(each("not ", "a.").repeat(100_000) + "a") fails :syntax(_)
  expect parse("owner.name = 1") fails :relation("owner")
  expect parse("a > 2026-01-01 and a < 2026-06-01T12:00:00Z") fails :mixed_kinds("a")
  expect parse(each(`a = 1 or A = "x"`, `a in (1, "x")`)) fails :mixed_kinds("a")
}

test "a column's name in quotes is refused, since it would be compared as a text" {
  expect parse(each(`"sale date" >= "2026-01-01"`, `"neighbourhood" != "Elmwood"`)) fails :syntax(_)
}

test "a condition's columns have to be in the file" {
  header = sales_file.read(names).header
  _ = Draft.of("A = 1 and rooms > b").checked(header)
  expect Draft.of("a = 1 or b = Elm").checked(header) fails :unknown_column("elm")
  expect Draft.of("a = 1").checked(sales_file.read("{names},a").header) fails :repeated_column("a")
}

type Column = a | b

table Sample | text: Str {
  blank      | ""
  unreadable | "x"
  below      | "9"
  equal      | "010.0"
  above      | "1e2"
}

// Each is what's typed, and its answer for a cell that's blank, or below, equal to or above 10.
table Check | typed: Str   | answers: [Bool; 4] {
  equal     | "= 10"       | [false, false, true, false]
  unequal   | "!= 10"      | [true, true, false, true]
  less      | "< 10"       | [false, true, false, false]
  at_most   | "<= 10"      | [false, true, true, false]
  greater   | "> 10"       | [false, false, false, true]
  at_least  | ">= 10"      | [false, false, true, true]
  listed    | "in (9, 10)" | [false, true, true, false]
}

type Drawn = check(Column, Check) | negated(Drawn) | both(Drawn, Drawn) | either(Drawn, Drawn)

fn Drawn.typed(self) -> Text {
  match self {
    :check(column, check) => "{column.name} {check.typed}"
    :negated(inner) => "not ({inner.typed()})"
    :both(left, right) => "({left.typed()}) and ({right.typed()})"
    :either(left, right) => "({left.typed()}) or ({right.typed()})"
  }
}

// 1 is yes, -1 is no, and 0 hangs on a cell that can't be read.
fn Drawn.truth(self, cells: [Sample]) -> Int {
  match self {
    :check(column, check) => {
      position = [Sample.blank, :below, :equal, :above].find(cells[Int(column)]) else return 0
      if check.answers[position] { 1 } else { -1 }
    }
    :negated(inner) => -inner.truth(cells)
    :both(left, right) => min(left.truth(cells), right.truth(cells))
    :either(left, right) => max(left.truth(cells), right.truth(cells))
  }
}

test "a drawn condition lets in just the rows that a plain model does" (drawn: Drawn) {
  wanted = parse(drawn.typed())
  for first in Sample.all {
    for second in Sample.all {
      file = sales_file.read("{names}\n1,1,1,1,1,{first.text},{second.text}")
      truth = drawn.truth([first, second])
      answer = wanted.answer(file.header, file.rows[0])
      expect answer == if truth == 0 { none } else { some(truth > 0) }
    }
  }
}

test "a name in quotes is refused, wherever it is and whatever it's compared with" (drawn: Drawn) {
  comparison = each("= 1", `!= "x"`, "< 2026-01-01", `not in ("x")`, "!= null", `like "%"`)
  name = each(`"c"`, "'c'")
  _ = parse("({drawn.typed()}) or not c {comparison}")
  expect parse("({drawn.typed()}) or not {name} {comparison}") fails :syntax(_)
  if drawn.typed().has('b') {
    expect parse(drawn.typed().replace("b", name)) fails :syntax(_)
  }
}

table Operator | typed: Str    | is_order: Bool {
  less         | "<"           | true
  at_most      | "<="          | true
  greater      | ">"           | true
  at_least     | ">="          | true
  equal        | "="           | false
  unequal      | "!="          | false
  contains     | "contains"    | false
  starts_with  | "starts_with" | false
  like         | "like"        | false
  unlike       | "not like"    | false
}

// Puts a comparison in place of the drawn condition's check that `path` leads to.
fn Drawn.typed_with(self, comparison: Str, path: Int) -> Text {
  match self {
    :check(_, _) => comparison
    :negated(inner) => "not ({inner.typed_with(comparison, path)})"
    :both(left, right) | :either(left, right) => {
      var parts = [left.typed(), right.typed()]
      parts[path % 2] = (if path % 2 == 0 { left } else { right }).typed_with(comparison, path / 2)
      "({parts[0]}) {if self is :both(_, _) { "and" } else { "or" }} ({parts[1]})"
    }
  }
}

test "a text is refused just if it names a column beside <, <=, > or >=, however deep it is" (
  drawn: Drawn,
  path: u16,
) {
  // The last column has no name.
  header = sales_file.read("{names},Sale Date,note,note,").header
  texts: List<(Text, Text?)> = [
    (`"lot_size"`, "lot_size"),
    (`' SALE date '`, "sale_date"),
    (`"note"`, "note"),
    (`"lot"`, none),
    (`"parcel_id"`, none),
    (`""`, none),
  ]
  for operator in Operator.all {
    for (text, named) in texts {
      for comparison in ["{text} {operator.typed} rooms", "rooms {operator.typed} {text}"] {
        draft = Draft.of(drawn.typed_with(comparison, path))
        expect draft.mistake() is none
        if operator.is_order and named is some(column) {
          expect draft.checked(header) fails :quoted_column(name) and name == column
        } else {
          _ = draft.checked(header)
        }
      }
    }
  }
}

test "a cell's time and zone never change how it compares with a date" {
  typed = "a {each("=", "!=", "<", "<=", ">", ">=")} 2026-03-15"
  day = each("2026-03-14", "2026-03-15", "2026-03-16")
  moment = "{day}T{each("00:00:00", "12:30:00", "23:59:59.9")}{each("Z", "-11:00", "+13:00")}"
  expect objections(typed, "{moment},") == objections(typed, "{day},")
}

test "a cell is compared with a time as a moment" {
  typed = "a > 2026-03-15T12:00:00Z"
  expect objections(typed, each("2026-03-15T08:00:00-05:00,", "2026-03-16,")) == ""
  expect objections(typed, each("2026-03-15T13:00:00+02:00,", "2026-03-15,"))
    == "outside the condition on a"
}

table Literal | typed: Str {
  text        | `"Elm"`
  number      | "10"
  date        | "2026-03-02"
  time        | "2026-03-02T12:00:00Z"
  yes_no      | "true"
}

const cells_of_each_kind: List<Text> = [
  "",
  "9",
  "10",
  "010.0",
  "1",
  "Yes",
  "Elm",
  "10 elm",
  "%0",
  "2026-03-02",
  "2026-03-02T00:00:00Z",
  "2026-03-02T15:00:00Z",
  "2026-03-02T09:00:00-08:00",
]

// A file with a row for each pair of those cells.
fn every_pair() -> sales_file.SalesFile {
  rows = cells_of_each_kind.flat_map(a => cells_of_each_kind.map(b => "\n1,1,1,1,1,{a},{b}"))
  sales_file.read(names + rows.join(""))
}

// The condition's answer for each row, as `Drawn.truth` gives one.
fn truths(typed: Str, file: sales_file.SalesFile) -> List<Int> {
  wanted = parse(typed)
  file.rows.map(row => wanted.answer(file.header, row).map(it => if it { 1 } else { -1 }) else 0)
}

// A condition with clauses of every sort.
type Mixed =
  | columns(Column, Operator, Column)
  | value(Column, Operator)
  | listed(Column)
  | blank(Column)
  | negated(Mixed)
  | both(Mixed, Mixed)
  | either(Mixed, Mixed)

// Each column is only ever compared with its own literal, so that the condition is accepted.
fn Mixed.typed(self, literals: [Literal; 2]) -> Text {
  match self {
    :columns(left, operator, right) => "{left.name} {operator.typed} {right.name}"
    :value(column, operator) => "{column.name} {operator.typed} {literals[Int(column)].typed}"
    :listed(column) => "{column.name} in ({literals[Int(column)].typed})"
    :blank(column) => "{column.name} = null"
    :negated(inner) => "not ({inner.typed(literals)})"
    :both(left, right) => "({left.typed(literals)}) and ({right.typed(literals)})"
    :either(left, right) => "({left.typed(literals)}) or ({right.typed(literals)})"
  }
}

test "two columns compare as they do alone, whatever else the condition says" (
  operator: Operator,
  rest: Mixed,
  literals: [Literal; 2],
) {
  file = every_pair()
  comparison = "a {operator.typed} b"
  other = rest.typed(literals)
  alone = truths(comparison, file)
  others = truths(other, file)
  expect truths("{comparison} and ({other})", file)
    == List.filled_by(alone.size, row => min(alone[row], others[row]))
  expect truths("({other}) or not {comparison}", file)
    == List.filled_by(alone.size, row => max(-alone[row], others[row]))
}

test "and never lets in a row that one of its sides leaves out" (
  left: Mixed,
  right: Mixed,
  literals: [Literal; 2],
) {
  file = every_pair()
  joined = truths(Mixed.both(left, right).typed(literals), file)
  for side in [left, right] {
    for row, truth in truths(side.typed(literals), file) { expect truth == 1 or joined[row] != 1 }
  }
}

test "an empty text matches just the blank cells, however it's written" {
  file = every_pair()
  blanks = file.rows.map(row => if row.cells[5] == "" { 1 } else { -1 })
  expect truths(each(`a = ""`, `'' = a`, `a in ("")`, `a in ("", '')`), file) == blanks
  expect truths(each(`a != ""`, `"" != a`, `a not in ("")`), file) == blanks.map(truth => -truth)
}

test "an empty text means null, whatever else its column is compared with" (
  mixed: Mixed,
  literals: [Literal; 2],
) {
  file = every_pair()
  for column in Column.all {
    name = column.name
    literal = literals[Int(column)].typed
    spellings: List<(Text, Text)> = [
      ("{name} = \"\"", "{name} = null"),
      ("\"\" != {name}", "{name} != null"),
      ("{name} in (\"\", {literal})", "{name} = null or {name} = {literal}"),
      ("{name} not in ({literal}, \"\")", "{name} != null and {name} != {literal}"),
    ]
    for (with_text, with_null) in spellings {
      for rest in ["and ({mixed.typed(literals)})", "or ({mixed.typed(literals)})"] {
        expect truths("({with_text}) {rest}", file) == truths("({with_null}) {rest}", file)
      }
    }
  }
}

test "with any other operator, an empty text is a text" {
  typed = "a {each("<", "<=", ">", ">=", "contains", "starts_with", "like")} \"\""
  expect objections(typed, ",") == "a is missing; outside the condition on a"
  expect parse("{typed} and a > 1") fails :mixed_kinds("a")
}

test "one cell is sought in another just as its text would be, whatever the two look like" {
  operator = "{each("", "not ")}{each("contains", "starts_with", "like")}"
  for cell in cells_of_each_kind {
    file = sales_file.read(names + cells_of_each_kind.map(a => "\n1,1,1,1,1,{a},{cell}").join(""))
    expected = if cell == "" {
      List.filled(file.rows.size, if operator.starts_with("not") { 1 } else { -1 })
    } else {
      truths("a {operator} \"{cell}\"", file)
    }

    expect not expected.has(0) and truths("a {operator} b", file) == expected
  }
}

// For each kind, values that are equal to some of the cells above, or nearly so.
fn listable(kind: Literal) -> List<Text> {
  match kind {
    :text => [`"Elm"`, `"elm"`, `"10"`, `" Elm"`, `"2026-03-02"`, `""`]
    :number => ["10", "10.0", "1e1", "09", "1", "-1", "10.000000000000000000001", `""`]
    :date => ["2026-03-02", "2026-03-01", "0001-01-01", "9999-12-31", `""`]
    :time => [
      "2026-03-02T00:00:00Z",
      "2026-03-02T17:00:00Z",
      "2026-03-02T10:00:00-05:00",
      "2026-03-02T15:00:00.001Z",
      `""`,
    ]
    :yes_no => ["true", "false", `""`]
  }
}

test "a list matches just what one of its values is equal to" (kind: Literal, picks: List<u8>) {
  file = every_pair()
  choices = listable(kind)
  values = picks.map(pick => choices[Int(pick) % choices.size])
  expected = truths((values.map(value => "a = {value}") + ["false"]).join(" or "), file)
  expect truths("a in ({values.join(", ")})", file) == expected
  expect truths("a not in ({values.join(", ")})", file) == expected.map(truth => -truth)
}

test "a listed number is matched exactly, however it's written" {
  expect objections("a in (7, 104)", each("0104,", "104.0,", "1.04e2,", "+104,")) == ""
  expect objections(each("a in (0)", "a in (-0.0)"), each("0,", "-0,", "0e9,")) == ""
  expect objections("a in (9007199254740993)", "9007199254740992,") == "outside the condition on a"
}
