// The options that decide how each row of a sales file is read.
import ./condition { BadCondition, Condition, Draft }
import ./sales_file { Header, Unusable, price_column }

// A column's name. It isn't the price's, which mustn't choose a model or pass for an assessment.
pub type Column = Text where it != price_column

pub data Criteria {
  condition: Condition? = none,  // that each parcel has to meet
  sales: Condition? = none,      // that each sale has to meet, or its parcel counts as unsold
  by: Column? = none,            // which holds each parcel's group
  assessed: Column? = none,      // which holds the values to judge, in place of the prices
} where sales is none or assessed is not none

// The criteria as they were asked for, before they're checked against a file's header.
pub data Request { condition: Draft?, sales: Draft?, by: Column?, assessed: Column? }
  where sales is none or assessed is not none

pub table Option | flag: Str {
  condition      | "--where"
  sales          | "--sales"
  by             | "--by"
  assessed       | "--assessed"
}

// A column is at fault if the file hasn't exactly one with a name that the option gives.
pub type Problem = condition(BadCondition) | column(Unusable)

pub data BadOption { option: Option, problem: Problem }

// The first condition that has a mistake of its own, whatever the file holds.
fn Request.first_mistaken(self) -> (Option, Draft)? {
  if @condition is some(draft) and draft.mistake() is not none { return (:condition, draft) }
  if @sales is some(draft) and draft.mistake() is not none { return (:sales, draft) }
  none
}

// Whether a file's header could change how the request is answered.
pub fn Request.needs_header(self) -> Bool {
  (_, draft) = @first_mistaken() else return true
  draft.may_quote_column()
}

// Fails if a condition has a mistake of its own. This is all that can be checked with no header.
pub fn Request.check_alone(self) {
  if @first_mistaken() is some((option, draft)) and draft.mistake() is some(mistake) {
    fail BadOption { option, problem: :condition(mistake) }
  }
}

pub fn Request.checked(self, header: Header) -> Criteria {
  claim if self is Request { condition: none, by: none, assessed: none, .. } { succeeds }

  // A mistaken condition is refused ahead of any other option's columns.
  if @first_mistaken() is some((option, draft)) { _ = checked_condition(option, draft, header) }

  Criteria {
    condition: @condition.map(draft => checked_condition(:condition, draft, header)),
    sales: @sales.map(draft => checked_condition(:sales, draft, header)),
    by: @by.map(column => checked_column(:by, column, header)),
    assessed: @assessed.map(column => checked_column(:assessed, column, header)),
  }
}

fn checked_condition(option: Option, draft: Draft, header: Header) -> Condition {
  draft.checked(header) catch e {
    match e {
      BadCondition(mistake) => fail BadOption { option, problem: :condition(mistake) }
      Unusable(problem) => fail BadOption { option, problem: :column(problem) }
    }
  }
}

fn checked_column(option: Option, column: Column, header: Header) -> Column {
  header.check_has(column) catch problem { fail BadOption { option, problem: :column(problem) } }
  column
}
