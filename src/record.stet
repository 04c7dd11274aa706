// What one month shows of one child. An overview gathers these, and its concerns come from them.
import time
import ./standing { Standing }

pub data Record {
  month: time.YearMonth,
  standing: Standing?,  // This is none if they didn't come.
  times_present: Size,
  times_noted: Size,
  times_alone: Size,
}
