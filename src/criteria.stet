// The options that decide how each row of a sales file is read.
import ./condition { BadCondition, Condition }
import ./sales_file { Header, Unusable, price_column }

// A column's name. It isn't the price's, which mustn't choose a model or pass for an assessment.
pub type Column = Text where it != price_column

pub data Criteria {
  condition: Condition? = none,  // that each parcel has to meet
  sales: Condition? = none,      // that each sale has to meet, or its parcel counts as unsold
  by: Column? = none,            // which holds each parcel's group
  assessed: Column? = none,      // which holds the values to judge, in place of the prices
} where sales is none or assessed is not none

// The file hasn't exactly one column with a name that this option gives.
pub data BadColumn { option: Text, problem: Unusable }

pub data BadSales { problem: BadCondition }

fn check_column(header: Header, option: Str, column: Str) {
  header.check_has(column) catch problem { fail BadColumn { option, problem } }
}

pub fn Criteria.check_columns(self, header: Header) {
  claim if self is Criteria { condition: none, by: none, assessed: none, .. } { succeeds }

  if @condition is some(wanted) { wanted.check_columns(header) }
  if @sales is some(wanted) {
    wanted.check_columns(header) catch e {
      match e {
        BadCondition(problem) => fail BadSales { problem }
        Unusable(problem) => fail BadColumn { option: "--sales", problem }
      }
    }
  }

  if @by is some(column) { check_column(header, "--by", column) }
  if @assessed is some(column) { check_column(header, "--assessed", column) }
}
