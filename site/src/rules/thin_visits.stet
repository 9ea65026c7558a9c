// Finds the visits with so few trees that their date may have been mistyped.
import time { Date }
import ./plot { Plot }

// `line` is the visit's first in the paste.
pub data ThinVisit { plot: Text, date: Date, trees: Size, line: Int }

pub fn thin_visits(plot: Plot) -> List<ThinVisit> { [] }
