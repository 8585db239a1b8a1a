// The two jars and the cup, for whatever treats all three alike.
import ./account
import ./jar { Jar, empty_cup }
import ./vessel { Vessel }

pub data Vessels { red: Jar, blue: Jar, cup: Jar = empty_cup() }

pub fn Vessels.of(self, vessel: Vessel) -> edit Jar {
  match vessel {
    :red => @red
    :blue => @blue
    :cup => @cup
  }
}

pub spec fn Vessels.units(self) -> Int { @red.units() + @blue.units() + @cup.units() }

pub spec fn Vessels.froth(self) -> Int {
  @red.contents.froth + @blue.contents.froth + @cup.contents.froth
}

pub fn Vessels.drain(edit self) {
  claim every vessel: Vessel {
    account.of(@of(vessel).contents) == account.of(old @of(vessel).contents).after_draining()
  }

  @red.drain()
  @blue.drain()
  @cup.drain()
}
