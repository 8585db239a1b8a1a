import ./contents { Portion }
import ./space { ticks_per_second, xy }

fn with_red_liquid(kitchen: Kitchen, liquid: Size) -> Vessels {
  Vessels { ..kitchen.vessels, red: Jar(Glaze.red.home(), Contents(liquid)) }
}

// A kitchen whose guests have just been called, with `spilled` on the floor.
fn after_spilling(spilled: Size) -> Kitchen {
  var floor = Floor()
  floor.spill(-40.0, spilled)
  var kitchen = Kitchen { vessels: with_red_liquid(Kitchen(), 8000 - spilled), floor }
  hold(edit kitchen, none, seconds: 3)
  kitchen.call_guests()
  kitchen
}

// Takes a portion from the red jar's liquid, and lets it land at `x` in the next tick.
fn ladle(edit kitchen: Kitchen, portion: Portion, x: F64 = 0.0) {
  kitchen = Kitchen {
    ..kitchen,
    vessels: with_red_liquid(kitchen, kitchen.jar(:red).units() - portion.units()),
    drops: [Drop { portion, form: :bead, position: xy(x, 0.1), velocity: xy(0.0, -50.0), born: 0 }],
  }

  _ = kitchen.step(none)
}

// By this clock each tick takes a second, so a cup that's just been ladled is never too soon.
fn serve_later(edit kitchen: Kitchen) {
  kitchen.serve(MonotonicTime.distant_past() + 1s * kitchen.ticks)
}

fn remarks(kitchen: Kitchen) -> Text {
  feast = kitchen.feast else panic("there should be a feast")
  Guest.all.map(guest => feast.remark_of(guest)?.words else "-").join(", ")
}

fn result_of(kitchen: Kitchen) -> Text? { kitchen.outcome()?.words() }

test "there's no serving before the guests are called, or from an empty cup" {
  var kitchen = Kitchen()
  serve_later(edit kitchen)
  expect kitchen == Kitchen()
  kitchen.call_guests()
  serve_later(edit kitchen)
  expect kitchen.waiting() == :farmer and not kitchen.can_serve()
}

test "the guests come in order, and the time is the whole seconds from the call to the king" {
  var kitchen = after_spilling(0)
  cups = [(1100, 100), (1100, 190), (900, 300), (500, 400), (700, 500)]
  hold(edit kitchen, none, ticks: 103 * ticks_per_second - 6)
  for i, (liquid, froth) in cups {
    expect kitchen.waiting() == Guest.all[i] and result_of(kitchen) is none
    ladle(edit kitchen, Portion { liquid, froth })
    serve_later(edit kitchen)
    kitchen.call_guests()
  }

  // That took a tick less than 1:43.
  hold(edit kitchen, none, seconds: 2)
  expect remarks(kitchen) == "Pleased, Too flat, Pleased, Too little, Pleased"
  expect result_of(kitchen) == "3 of 5 pleased, in 1:42" and kitchen.tally().served == 5790
}

test "a feast goes on with 6,800 gone, and ends with one more, whether it's spilled or served" {
  var kitchen = after_spilling(5600)
  ladle(edit kitchen, Portion { liquid: 1200 })
  serve_later(edit kitchen)
  ladle(edit kitchen, Portion { liquid: 1 })
  expect remarks(kitchen) == "Too flat, -, -, -, -"

  var served = copy kitchen
  serve_later(edit served)
  expect remarks(served) == "Too flat, Too little, Went without, Went without, Went without"

  // The cup keeps what it has, and can't be served.
  ladle(edit kitchen, Portion { liquid: 1 }, x: 40.0)
  serve_later(edit kitchen)
  expect remarks(kitchen) == "Too flat, Went without, Went without, Went without, Went without"
  expect kitchen.tally().cup == 1 and kitchen.tally().served == 1200
}

test "guests who are called after too much has been spilled all go without" {
  expect result_of(after_spilling(6800)) is none
  expect result_of(after_spilling(6801)) == "0 of 5 pleased, in 0:00"
}

test "a chosen guest is judged by their own wish, and then it's the first without a cup" {
  var kitchen = after_spilling(0)
  kitchen.choose(:king)
  ladle(edit kitchen, Portion { liquid: 1000, froth: 250 })
  kitchen.choose(:scribe)
  serve_later(edit kitchen)
  expect remarks(kitchen) == "-, -, Too flat, -, -"

  for guest in [Guest.farmer, :weaver, :priest] {
    expect kitchen.waiting() == guest
    ladle(edit kitchen, Portion { liquid: 1000, froth: 250 })
    serve_later(edit kitchen)
  }

  expect remarks(kitchen) == "Pleased, Pleased, Too flat, Too flat, -"
  expect kitchen.waiting() == :king
}

test "there's no choosing before the call, and Serve with an empty cup keeps the choice" {
  var kitchen = Kitchen()
  kitchen.choose(:king)
  kitchen.call_guests()
  expect kitchen.waiting() == :farmer
  kitchen.choose(:priest)
  serve_later(edit kitchen)
  expect kitchen.waiting() == :priest
}

type Deed = choose(Guest) | serve_cup | spill

test "the turns and the remarks agree with a plain queue" (deeds: [Deed; 16]) {
  var kitchen = after_spilling(0)
  var queue: List<Guest> = [:farmer, :weaver, :scribe, :priest, :king], turn = queue.first()
  var said: List<Text> = List.filled(5, "-"), gone = 0
  for deed in deeds {
    match deed {
      :choose(guest) => {
        kitchen.choose(guest)
        if queue.has(guest) { turn = guest }
      }
      :serve_cup => if turn is some(guest) {
        ladle(edit kitchen, Portion { liquid: 880, froth: 320 })
        serve_later(edit kitchen)
        gone += 1200
        said[Int(guest)] = if guest is :priest | :king { "Too flat" } else { "Pleased" }
        queue.retain(other => other != guest)
        turn = queue.first()
      }
      :spill => if turn is not none {
        ladle(edit kitchen, Portion { liquid: 700 }, x: 40.0)
        gone += 700
      }
    }

    if gone > 6800 {
      for guest in queue { said[Int(guest)] = "Went without" }
      queue.clear()
      turn = none
    }

    expect kitchen.waiting() == turn and remarks(kitchen) == said.join(", ")
    expect (result_of(kitchen) is none) == (turn is not none)
  }
}
