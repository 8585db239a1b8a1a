// How a finished feast went.

pub type GuestCount = Int where 0 <= it <= 5

pub data Outcome { pleased: GuestCount, seconds: Size }

pub fn Outcome.words(self) -> Text {
  "{@pleased} of 5 pleased, in {@seconds / 60}:{(@seconds % 60).zero_pad(2)}"
}

expect Outcome { pleased: 3, seconds: 102 }.words() == "3 of 5 pleased, in 1:42"
expect Outcome { pleased: 0, seconds: 3605 }.words() == "0 of 5 pleased, in 60:05"
