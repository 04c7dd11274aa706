// Steps between calendar months, and names them.
import time

// Returns none for January of the year 0, since no date is earlier.
pub fn month_before(month: time.YearMonth) -> time.YearMonth? { month.plus_months(-1) }

pub fn month_name(of: time.YearMonth) -> Str { time.month_names[of.month - 1] }
