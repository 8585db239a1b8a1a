// The buttons under the stage.
import icons { Icon }
import ./keys
import ./rules/grip
import ./rules/hand { lowest_pour }
import ./session

pub view Controls() {
  live is_pouring = session.hand.is_pouring()
  live height = session.hand.shown_height()

  <div class="controls">
    <p role="status">{session.hint.words}</p>
    <button
      class="primary pour"
      disabled={not session.has_chocolate}
      on.click={session.toggle_pouring()}
      on.keydown={keys.keep_for_button(event)}
    >
      if @is_pouring { "Stop" } else { "Pour" }
    </button>
    <div class="height">
      <label for="height">"Height"</label>
      <input
        id="height"
        type="range"
        aria-label="Height"
        min={lowest_pour}
        max={grip.highest}
        value={@height}
        on.input={session.lift_to(F64(value))}
        on.keydown={keys.keep_for_slider(event)}
      />
      <span>"{@height} cm"</span>
    </div>
    <div class="extras">
      <button
        class="ghost"
        aria-pressed={session.cook is not none}
        disabled={not session.has_chocolate}
        on.click={session.toggle_cook()}
        on.keydown={keys.keep_for_button(event)}
      >
        <Icon name={icons.sparkles}/>
        "Show me"
      </button>
      <button
        class="ghost"
        disabled={session.hand.grip is none}
        on.click={session.put_down()}
        on.keydown={keys.keep_for_button(event)}
      >
        <Icon name={icons.arrow_down_to_line}/>
        "Put down"
      </button>
      <button
        class="ghost"
        on.click={session.start_over()}
        on.keydown={keys.keep_for_button(event)}
      >
        <Icon name={icons.rotate_ccw}/>
        "Start over"
      </button>
    </div>
  </div>
}
