// Plays the pour, if the person has asked for sound.
import browser
import icons { Icon }
import ./rules/kitchen { Kitchen, Report }
import ./rules/luck { Purpose }
import ./rules/plink { Plink, plink_of }

var is_on = false

// A browser allows sound only after a click, so this is made when it's first turned on.
var audio: AudioContext? = none

fn toggle() {
  if @audio is none and window.supports("AudioContext") { @audio = AudioContext() }
  @is_on = not @is_on
}

pub view SoundButton() {
  <button class="ghost" aria-pressed={@is_on} on.click={toggle()}>
    <Icon name={if @is_on { icons.volume_2 } else { icons.volume_x }}/>
    "Sound"
  </button>
}

pub fn play(report: Report, kitchen: Kitchen) {
  if @is_on and @audio is some(context) and report.landings.first() is some(landing) {
    // A frame's ticks all run at once, so their sounds are spread out again.
    delay = 0.02 * Purpose.plink_delay.chance(kitchen.ticks)
    if plink_of(landing, kitchen) is some(sound) { ring(context, sound, delay) }
  }
}

fn ring(context: AudioContext, sound: Plink, delay: F64) {
  start = context.current_time + delay
  end = start + sound.seconds
  tone = OscillatorNode(context)
  tone.frequency.set_value_at_time(sound.pitch, start)
  tone.frequency.exponential_ramp_to_value_at_time(sound.pitch * sound.bend, end)

  volume = GainNode(context, gain: 0.0)
  volume.gain.set_value_at_time(0.0, start)
  volume.gain.linear_ramp_to_value_at_time(sound.loudness, start + 0.004)
  volume.gain.exponential_ramp_to_value_at_time(0.0005, end)

  tone.connect(volume)
  volume.connect(context.destination)
  tone.start(start)
  tone.stop(end)
}
