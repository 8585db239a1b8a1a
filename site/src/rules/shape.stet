// The sizes of a jar and of the cup. Both are cylinders, which are seen in cross section, and
// chocolate behaves in the same way in both.

// `radius` and `depth` measure the inside. The cup's wall is thin enough to leave a gap beside each
// standing jar, so that what runs down between them reaches the floor.
pub table Shape | radius: F64 | depth: F64 | wall: F64 | height: F64 {
  jar           | 8.0         | 19.0       | 1.1       | 20.6
  cup           | 5.0         | 6.0        | 0.6       | 7.0
}

pub fn Shape.outer_radius(self) -> F64 { @radius + @wall }

// A drop that comes down on the rim goes to whichever side of this it's on.
pub fn Shape.mid_wall(self) -> F64 { @radius + @wall / 2.0 }
