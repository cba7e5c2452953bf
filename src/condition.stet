// An analyst's condition on a sales file's columns, such as: neighbourhood = "Elmwood" and age < 50
import decimal
import filters { Comparison, Filter, Name, Operand, Value }
import time
import ./exclusion { Fault, Reason }
import ./sales_file { Header, Row, column_name }

// A cell has no type, so it's read as whatever the condition compares it with. Then both zip = 2134
// and zip = "02134" find the cell 02134, and one parcel's cell can't change how another's is read.
type Kind = text | number | date | time | yes_no

// The columns that a condition names. One that's never compared with a value has no kind.
type Columns = Map<Text, Kind?>

// A filter gives a column one value for the whole condition, but two columns have to compare as
// they do alone. So a condition is split into clauses, each of which reads its own cells.
type Clause =
  | all_of(List<Clause>)
  | any_of(List<Clause>)
  | none_of(List<Clause>)
  | one_column(Text, Filter)
  | listed(Text, Set<ListKey>)
  | two_columns(Text, Comparison, Text)

// A list may have thousands of values, so they're kept in a set. Equal values have the same key.
type ListKey = text(Text) | number(decimal.Unbounded) | moment(Moment) | yes_no(Bool)

pub type Condition { pub readonly typed: Text, clause: Clause, columns: Columns }

pub type BadCondition =
  | syntax(Text)
  | relation(Text)
  | mixed_kinds(Text)
  | unknown_column(Text)
  | quoted_column(Text)

// A condition that hasn't yet been checked against a file. It holds on to a mistake, because the
// cause may be a column's name in quotes, as in "lot size" > 5000, which only a header can show.
pub type Draft { meaning: Meaning, quoted_names: List<Text> }

type Meaning = sound(Condition) | mistaken(BadCondition)

pub fn Draft.of(typed: Str) -> Draft {
  filter = filters.parse(typed) catch e {
    return Draft { meaning: :mistaken(:syntax(e.public_message())), quoted_names: [] }
  }

  Draft { meaning: meaning_of(typed, filter), quoted_names: quoted_names_in(filter) }
}

// The mistake that the condition has, whatever the file holds.
pub fn Draft.mistake(self) -> BadCondition? {
  if @meaning is :mistaken(mistake) { mistake } else { none }
}

pub fn Draft.may_quote_column(self) -> Bool { not @quoted_names.is_empty() }

// Fails if a column's name is in quotes, or else if the condition has a mistake, or else unless the
// file has exactly one column for each of its names.
pub fn Draft.checked(self, header: Header) -> Condition {
  for name in @quoted_names {
    if header.names.has(name) { fail BadCondition.quoted_column(name) }
  }

  match @meaning {
    :mistaken(mistake) => fail mistake
    :sound(condition) => {
      for column, _ in condition.columns {
        if not header.names.has(column) { fail BadCondition.unknown_column(column) }
        header.check_has(column)
      }

      condition
    }
  }
}

// The texts beside <, <=, > or >=, read as column names. With any other operator, a text that looks
// like a name may well be what a cell holds.
fn quoted_names_in(filter: Filter) -> List<Text> {
  match filter {
    :all_of(parts) | :any_of(parts) | :none_of(parts) => parts.flat_map(it => quoted_names_in(it))
    :exists(_, inner) => quoted_names_in(inner)
    :compare(left, :less | :at_most | :greater | :at_least, right) =>
      [left, right].filter_map(side => quoted_name(side))
    :compare(_, _, _) | :one_of(_, _) | :is_null(_) => []
  }
}

// An empty text names no column, even if a heading is blank.
fn quoted_name(side: Operand) -> Text? {
  :value(:text(text)) = side else return none
  name = column_name(text)
  if name == "" { none } else { name }
}

fn meaning_of(typed: Str, filter: Filter) -> Meaning {
  var columns = Columns()
  clause = clause_of(filter, edit columns) catch mistake { return :mistaken(mistake) }
  :sound(Condition { typed, clause, columns })
}

// Also adds the filter's columns to `columns`. The parser limits how deeply a filter nests.
fn clause_of(filter: Filter, edit columns: Columns) -> Clause {
  match filter {
    :all_of(parts) => :all_of(parts.map(part => clause_of(part, edit columns)))
    :any_of(parts) => :any_of(parts.map(part => clause_of(part, edit columns)))
    :none_of(parts) => :none_of(parts.map(part => clause_of(part, edit columns)))
    // It would have the same answer for every row, so it's a mistake such as "sale date" >= "2026".
    :compare(:value(_), _, :value(_)) | :one_of(:value(_), _) | :is_null(:value(_)) =>
      fail BadCondition.syntax("a comparison has no column. Write a column's name without quotes")
    :compare(:field(left), comparison, :field(right)) =>
      :two_columns(note_use(left, [], edit columns), comparison, note_use(right, [], edit columns))
    // A blank cell is null, so that's what an empty text has to match.
    :compare(column, :equal, :value(:text(""))) | :compare(:value(:text("")), :equal, column) =>
      clause_of(:is_null(column), edit columns)
    :one_of(column, values) if values.any(value => value is :text("")) => {
      others = values.filter(value => value is not :text(""))
      clause_of(:any_of([:is_null(column), :one_of(column, others)]), edit columns)
    }
    :compare(:field(name), _, :value(value)) | :compare(:value(value), _, :field(name)) =>
      :one_column(note_use(name, [value], edit columns), filter)
    :one_of(:field(name), values) =>
      :listed(note_use(name, values, edit columns), Set.of(values.filter_map(it => key_of(it))))
    :is_null(:field(name)) => :one_column(note_use(name, [], edit columns), filter)
    :exists(name, _) => fail BadCondition.relation(name.text)
  }
}

// Notes that a column is compared with these values, and returns its name as the header has it.
fn note_use(name: Name, values: [Value], edit columns: Columns) -> Text {
  if name.levels_up > 0 {
    fail BadCondition.syntax("a column's name can't start with ^")
  }

  column = column_name(name.text)
  edit known = columns.get_or_insert(column, none)
  for kind in values.filter_map(value => kind_of(value)) {
    if known is not none and known != some(kind) { fail BadCondition.mixed_kinds(column) }
    known = kind
  }

  column
}

fn kind_of(value: Value) -> Kind? {
  match value {
    :null => none
    :text(_) => :text
    :int(_) | :float(_) | :decimal(_) => :number
    :date(_) => :date
    :time(_) => :time
    :bool(_) => :yes_no
  }
}

// Returns none for a value that nothing is equal to.
fn key_of(value: Value) -> ListKey? {
  match value {
    :null => none
    :text(text) => :text(text)
    :int(number) => :number(decimal.Unbounded.of_int(number))
    :float(number) => :number(try decimal.Unbounded.of_float(number))
    :decimal(number) => :number(number)
    :date(date) => :moment(date.start_of_day())
    :time(moment) => :moment(moment)
    :bool(is_yes) => :yes_no(is_yes)
  }
}

fn read_number(cell: Str) -> Value? { :decimal(try decimal.Unbounded.read(cell)) }

fn read_date_or_time(cell: Str) -> Value? {
  if time.Date.read(cell) is some(date) { return :date(date) }
  :time(try time.parse(cell))
}

// A time counts as the day that's written in it, or it would come after its own date.
fn read_date(cell: Str) -> Value? {
  day = if time.parse(cell) is none { cell } else { cell.first_bytes("YYYY-MM-DD".size) }
  :date(try time.Date.read(day))
}

fn read_cell(cell: Str, kind: Kind?) -> Value {
  match kind {
    some(:text) | none => :text(cell)
    some(:number) => read_number(cell) else fail Fault.not_a_number
    some(:date) => read_date(cell) else fail Fault.not_a_date
    some(:time) => read_date_or_time(cell) else fail Fault.not_a_date
    some(:yes_no) => :bool(cell.to_bool() else fail Fault.not_yes_or_no)
  }
}

// Reads a cell that's compared with another.
fn read_beside_cell(cell: Str?, comparison: Comparison) -> Value {
  text = cell else return :null
  match comparison {
    :contains | :starts_with | :like => :text(text)
    :equal | :less | :at_most | :greater | :at_least =>
      read_number(text) else read_date_or_time(text) else :text(text)
  }
}

fn compare_cells(left: Str?, comparison: Comparison, right: Str?) -> Bool? {
  first = read_beside_cell(left, comparison)
  second = read_beside_cell(right, comparison)
  Filter.compare(:value(first), comparison, :value(second)).evaluate(_ => none, (_, _) => none)
}

// Whether the row meets the condition, or none if that hangs on a cell that can't be read.
pub fn Condition.answer(self, header: Header, row: Row) -> Bool? {
  @answer_to(@clause, header, row)
}

fn Condition.answer_to(self, clause: Clause, header: Header, row: Row) -> Bool? {
  match clause {
    :all_of(parts) => not try @any_answers(parts, false, header, row)
    :any_of(parts) => @any_answers(parts, true, header, row)
    :none_of(parts) => not try @any_answers(parts, true, header, row)
    :one_column(column, filter) => {
      value = try @value_in(header, row, column)
      filter.evaluate(_ => value, (_, _) => none)
    }
    :listed(column, keys) =>
      key_of(try @value_in(header, row, column)) is some(key) and keys.has(key)
    :two_columns(left, comparison, right) =>
      compare_cells(header.cell(row, left), comparison, header.cell(row, right))
  }
}

// Whether any of the parts has the answer that's sought, or none if that hangs on one with no
// answer.
fn Condition.any_answers(self, parts: [Clause], sought: Bool, header: Header, row: Row) -> Bool? {
  var is_known = true
  for part in parts {
    match @answer_to(part, header, row) {
      some(answer) => if answer == sought { return true }
      none => is_known = false
    }
  }

  if is_known { false } else { none }
}

// The row's cell in one of the condition's columns, or none if it can't be read as that column's
// kind.
fn Condition.value_in(self, header: Header, row: Row, column: Str) -> Value? {
  cell = header.cell(row, column) else return :null
  read_cell(cell, @columns[column]) catch _ { none }
}

// What's wrong with the row's cell in a column, if the condition names that column.
pub fn Condition.fault_in(self, header: Header, row: Row, column: Str) -> Fault? {
  kind = try @columns.get(column)
  cell = header.cell(row, column) else return :missing
  _ = read_cell(cell, kind) catch fault { return fault }
  none
}

// Whether this is a true reason that the row doesn't pass.
pub spec fn Condition.objects(self, header: Header, row: Row, reason: Reason) -> Bool {
  answer = @answer(header, row)
  match reason {
    :field(column, fault) => answer != some(true) and @fault_in(header, row, column) == some(fault)
    :outside_condition(columns) => answer == some(false) and columns == @columns.keys()
    :untestable(columns) => answer is none and columns == @columns.keys()
    :taken(_) => false
  }
}

// Returns why the row doesn't pass, which is empty if it does.
pub fn Condition.objections(self, header: Header, row: Row) -> List<Reason> {
  claim result.is_empty() == (@answer(header, row) == some(true))
  claim result.is_empty() or result.any(reason => reason is not :field(_, _))

  // It gives every true reason, and no other.
  claim every reason in result { @objects(header, row, reason) }
  claim every reason: Reason {
    if @objects(header, row, reason) { result.has(reason) }
  }

  // A faulty cell doesn't matter if the rest of the condition lets the row in.
  answer = @answer(header, row)
  if answer == some(true) { return [] }

  var reasons = List<Reason>()
  columns = @columns.keys()
  for index, column in columns {
    invariant every done in columns[..index] {
      if @fault_in(header, row, done) is some(fault) { reasons.has(:field(done, fault)) }
    }

    if @fault_in(header, row, column) is some(fault) { reasons.push(:field(column, fault)) }
  }

  reasons.push(if answer is none { :untestable(columns) } else { :outside_condition(columns) })
  reasons
}
