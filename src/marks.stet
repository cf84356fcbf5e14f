// Her marks, as they're saved. They don't depend on any one export.
import ./fingerprint { Fingerprint }
import ./rows { Summary }

pub type Verdict = checked | queried

// `seen` and `summary` are of the row as it was when she marked it.
pub data Mark { seen: Fingerprint, summary: Summary, verdict: Verdict, note: Text }
