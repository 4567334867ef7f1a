pub fn at(written: Str) -> TimeOfDay { TimeOfDay.parse(written) else panic("not a time") }

expect text(minute_of(at("09:05:59"))) == "09:05"
expect text(24 * 60 + 10) == "00:10"
