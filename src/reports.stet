// What the routes that report on a month have in common.
import error
import settings
import time { YearMonth }
import zone { Zone }
import server/http
import ./energy { Second }
import ./timeline { Span, month_span }

// A report may read millions of readings.
pub const options = http.Options { time_limit: 5m, memory: 512 << 20 }

// The cooperative's time zone, by whose clocks windows and months begin and end.
pub fn local_zone() -> Frozen<Zone> { settings.Given<Zone>.get() }

pub fn span_of(month: YearMonth) -> Span { error.found(month_span(month, local_zone())) }

// The time until which a meter is silent. Ask once for each request, so that all its meters agree.
pub fn now() -> Second { Clock.now().seconds() }
