pub fn at(written: Str) -> TimeOfDay { TimeOfDay.parse(written) else panic("not a time") }

expect text(minute_of(at("09:05:59"))) == "09:05"
expect text(24 * 60 + 10) == "00:10"

expect is_before_opening(0, 510) and is_before_opening(509, 510) and is_before_opening(1_440, 510)
expect not is_before_opening(510, 510) and not is_before_opening(1_439, 510)
expect not is_before_opening(0, 0) and not is_before_opening(1_440 + 510, 510)
