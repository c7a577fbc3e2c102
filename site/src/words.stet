// How figures and states are written, so that every screen says them alike.
import ../../src/tanks { Availability }

pub fn mm(length: Int) -> Text { "{length.with_commas()} mm" }
pub fn liters(capacity: Int) -> Text { "{capacity.with_commas()} L" }
pub fn euros(amount: Int) -> Text { "€{amount.with_commas()}" }

pub table availability_label(availability: Availability) -> Str {
  :for_sale  => "For sale"
  :sold      => "Sold"
  :taken_off => "Taken off"
}
