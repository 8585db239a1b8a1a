// The two jars are told apart by their color. Each has its own place on the floor.
import ./pose { Pose }

pub table Glaze | label: Str | home_x: F64 {
  red           | "Red"      | -15.0
  blue          | "Blue"     | 15.0
}

pub fn Glaze.other(self) -> Glaze {
  if self == :red { :blue } else { :red }
}

pub fn Glaze.home(self) -> Pose { Pose.standing_at(@home_x) }
