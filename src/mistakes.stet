// Faults in a drawing that stop the run, because carrying on could lose a panel or a balloon.
import ./geometry { Point }

pub table Fault    | message: Str {
  balloons_overlap | "this balloon overlaps another"
}

pub data Mistake { at: Point, fault: Fault }
