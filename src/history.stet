// Keeps what each meter has reported, in a form that doesn't depend on the order it came in.
//
// The functions that run are in history/writing.stet and history/reading.stet. Their claims use the
// terms in history/spec.stet, and history/theorems.stet has what follows from those.
import error
import json { Json }
import zone { Zone }
import ./energy { Milliwatts, Reading, Second, area, last_second }
import ./revisions
import ./series { Gap, Series, bills_one_second, gap_after, readings_are_sorted }
import ./state { Meter, Reported, State }
import ./timeline { Span }

part history/writing, history/reading, history/spec, history/theorems, proofs/history
