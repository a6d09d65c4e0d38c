// What the plant's clocks show. They repeat an hour when summer time ends, so this has no order.
// To tell which of two things came first, compare their Moments.
import fields

pub data ClockTime { hour: Int, minute: Int }

pub ClockTime is fields.Fields

pub fn ClockTime.text(self) -> Text { "{@hour.zero_pad(2)}:{@minute.zero_pad(2)}" }
