// Helpers that several modules' tests share.
import ./flow { Flow }
import ./parse { Source }
import ./week { Day, Minute }

pub fn flow_of(text: Str) -> Flow { parse.parse([Source("a.flow", text)]) }

pub fn at(day: Day, hour: Int, minute: Int = 0) -> Minute { Int(day) * 1440 + hour * 60 + minute }
