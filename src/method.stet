// The options that decide how each model is fitted.
import ./features { feature_count }
import ./ridge { Penalty }
import ./trim { Factor }

pub data Method {
  penalty: Penalty,
  trim: Factor? = none,  // none if no sale counts as wild
}

// With no penalty, a model's sales have to determine the intercept and every coefficient.
pub fn Method.fewest_sales(self) -> Size {
  if @penalty == 0 { feature_count + 1 } else { 1 }
}
