// The reasons that a parcel is left out of the fit.

pub table Fault | phrase: Str {
  missing       | "is missing"
  cut_off       | "is missing, as the row is short"
  overrun       | "is followed by extra cells"
  not_a_number  | "isn't a number"
  negative      | "is negative"
  zero          | "is zero"
  out_of_range  | "is out of range"
}

pub type Reason = field(Text, Fault)

pub type Reasons = List<Reason> where it.size > 0

pub fn Reason.describe(self) -> Text {
  match self {
    :field(column, fault) => "{column} {fault.phrase}"
  }
}
