// The figures beside the stage.
import ./keys
import ./rules/feast { Feast }
import ./rules/guest { Guest, head_on }
import ./rules/journal { Pour }
import ./rules/kitchen { batch }
import ./rules/surface { head_millimeters }
import ./rules/verdict { Verdict, verdict_on }
import ./session

// The head's meter is full at this many millimeters, which is more than a run of pours raises.
const meter_size = 180

pub fn centimeters(millimeters: Size) -> Text { "{millimeters / 10}.{millimeters % 10} cm" }

fn percent(part: Int, whole: Int) -> F64 { min(100.0 * F64(part) / F64(whole), 100.0) }

pub view Head() {
  live now = head_millimeters(session.kitchen.head_units())
  live best = head_millimeters(session.journal.most_froth)

  <section class="head" aria-label="The head of froth">
    <h2>"The head" <small id="best">"Best {centimeters(@best)}"</small></h2>
    <p><strong>{centimeters(@now)}</strong> <em>{verdict_on(@now).words}</em></p>
    <div class="meter" aria-hidden="true">
      <div class="best" style.width="{percent(@best, meter_size)}%"></div>
      <div class="froth" style.width="{percent(@now, meter_size)}%"></div>
      for verdict in Verdict.all[2..] {
        <span style.left="{percent(verdict.least, meter_size)}%"></span>
      }
    </div>
  </section>
}

pub view Guests() {
  <section class="guests">
    <h2>
      "The guests"
      if session.best_feast is some(best) { <small id="best-feast">"Best {best.words()}"</small> }
    </h2>
    if session.kitchen.feast is some(feast) {
      <ol>
        for guest in Guest.all { <GuestLine guest={guest} feast={feast}/> }
      </ol>
    } else {
      <p>"Five will come when they're called, and each wants a thicker head than the last."</p>
    }
  </section>
}

view GuestLine(guest: Guest, feast: Feast) {
  <li>
    <button
      class="plain"
      aria-pressed={feast.waiting() == guest}
      disabled={not feast.can_choose(guest)}
      on.click={session.choose(guest)}
      on.keydown={keys.keep_for_button(event)}
    >
      {guest.label}
    </button>
    if feast.cup_of(guest) is some(cup) {
      <span>{cup.units().with_commas()}</span>
      <span>{centimeters(head_on(cup))}</span>
    }
    if feast.remark_of(guest) is some(remark) {
      <b class.pleased={remark == :pleased}>{remark.words}</b>
    } else {
      <small>"wants {centimeters(guest.head_wanted)}"</small>
    }
  </li>
}

table Place | label: Str {
  red       | "Liquid in the red jar"
  blue      | "Liquid in the blue jar"
  froth     | "Froth on top"
  falling   | "In the air"
  spilled   | "Spilled"
  cup       | "In the cup"
  served    | "Served"
}

pub view Ledger() {
  live tally = session.kitchen.tally()
  live places = Place.all.filter(place => session.kitchen.has_cup() or place is not :cup | :served)

  fn units_in(place: Place) -> Int {
    match place {
      :red => @tally.red
      :blue => @tally.blue
      :froth => @tally.froth
      :falling => @tally.falling
      :spilled => @tally.spilled
      :cup => @tally.cup
      :served => @tally.served
    }
  }

  <section class="ledger">
    <h2>"Where it all is" <small>"{batch.with_commas()} units"</small></h2>
    <div class="shares" aria-hidden="true">
      for place in @places {
        <div class="in-{place.name}" style.width="{percent(units_in(place), batch)}%"></div>
      }
    </div>
    <dl>
      for place in @places {
        <div class="in-{place.name}">
          <dt>{place.label}</dt>
          <dd>{units_in(place).with_commas()}</dd>
        </div>
      }
    </dl>
  </section>
}

pub view Pours() {
  <section class="pours">
    <h2>"Latest pours"</h2>
    if session.journal.pours.is_empty() {
      <p>"None yet. The further the chocolate falls, the more air it traps."</p>
    } else {
      <ol>
        for pour in session.journal.pours { <PourLine pour={pour}/> }
      </ol>
    }
  </section>
}

view PourLine(pour: Pour) {
  <li>
    <span class="count in-{pour.from.name}">{pour.number}</span>
    <span>"from {pour.mean_height().to_fixed(0)} cm"</span>
    <b>"+{pour.whipped.with_commas()} froth"</b>
    <small>
      if pour.spilled == 0 { "clean" } else { "{pour.spilled.with_commas()} spilled" }
    </small>
  </li>
}
