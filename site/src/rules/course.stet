// A course, and the best run that it has had.
import ./night { Night }
import ./replay { Steering }

// A race that got home. `time` is in hundredths of a second, and `steering` begins with the
// countdown.
pub data Run { time: Int, steering: Steering }

// `way_out` goes from the flower's opening to the beetles, and `id` tells apart two courses that were
// steered alike.
pub data Course { id: Text, night: Night, way_out: Steering, record: Run? = none }
