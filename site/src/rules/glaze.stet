// The two jars are told apart by their color. Each has its own place on the floor.
import ./pose { Pose }
import ./vessel { Vessel }

pub table Glaze | label: Str | home_x: F64 | vessel: Vessel {
  red           | "Red"      | -15.0       | :red
  blue          | "Blue"     | 15.0        | :blue
}

pub fn Glaze.other(self) -> Glaze {
  if self == :red { :blue } else { :red }
}

pub fn Glaze.home(self) -> Pose { Pose.standing_at(@home_x) }
