// The feast's bar under the stage: who's waiting, what's in the cup, and the buttons for it.
import icons { Icon }
import ./keys
import ./panel { centimeters }
import ./rules/feast { Feast }
import ./rules/guest { head_on, units_wanted }
import ./session

pub view Serving() {
  <section class="serving" aria-label="The feast">
    if session.kitchen.feast is some(feast) {
      <Order feast={feast}/>
      <div class="actions">
        <button
          aria-pressed={session.hand.is_filling()}
          disabled={not session.can_toggle_filling}
          on.click={session.toggle_filling()}
          on.keydown={keys.press_button_once(event)}
        >
          "Fill the cup"
        </button>
        <button
          disabled={not session.kitchen.can_serve()}
          on.click={session.serve()}
          on.keydown={keys.press_button_once(event)}
        >
          "Serve"
        </button>
      </div>
    } else {
      <button on.click={session.call_guests()} on.keydown={keys.keep_for_button(event)}>
        <Icon name={icons.users}/>
        "Call the guests"
      </button>
    }
  </section>
}

view Order(feast: Feast) {
  live cup = session.kitchen.cup().contents.portion()

  <div class="order">
    <p id="wish" aria-live="polite">
      if feast.waiting() is some(guest) {
        "The {guest.name} wants " <Amount units={units_wanted} head={guest.head_wanted}/>
      } else if feast.outcome() is some(outcome) {
        <strong>{outcome.words()}</strong>
      }
    </p>
    <p id="cup">"The cup has " <Amount units={@cup.units()} head={head_on(@cup)}/></p>
    <small id="how-to-choose" class.spent={feast.is_over()}>
      "To choose a guest, tap one or press 1–5."
    </small>
  </div>
}

view Amount(units: Int, head: Size) {
  <span><b>{units.with_noun("unit", "units")}</b> ", head " <b>{centimeters(head)}</b></span>
}
