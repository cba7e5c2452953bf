// The options that decide how each row of a sales file is read.
import ./condition { Condition }
import ./sales_file { price_column }

// A column's name. Grouping by the price would let a parcel's own price choose its model.
pub type Column = Text where it != price_column

pub data Criteria {
  condition: Condition? = none,  // that each parcel has to meet
  by: Column? = none,            // which holds each parcel's group
}
