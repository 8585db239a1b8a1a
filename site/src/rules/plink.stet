// The sound of a pour is the ringing of many small bubbles, each for a few hundredths of a second.
import ./kitchen { Kitchen, batch }
import ./landing { Landing }
import ./luck { Purpose }

// `pitch` is in hertz, and `bend` is how many times higher it ends than it began.
pub data Plink { pitch: F64, bend: F64, loudness: F64, seconds: F64 }

// Only some landings are heard, or a steady stream would hum at the rate of the ticks.
pub fn plink_of(landing: Landing, kitchen: Kitchen) -> Plink? {
  if Purpose.plink_silence.chance(kitchen.ticks) > 0.5 { return none }
  force = min(F64(landing.portion.liquid * landing.speed) / 3000.0, 1.0)
  if force == 0.0 { return none }
  loudness = 0.015 + 0.07 * force * Purpose.plink_loudness.chance(kitchen.ticks)
  variety = Purpose.plink_pitch.chance(kitchen.ticks)

  // The floor and a dry jar give a dull pat. A pool rings, and its note rises as the jar fills.
  if landing.vessel is some(vessel) and kitchen.vessels.of(vessel).contents.has_pool() {
    fullness = F64(kitchen.vessels.of(vessel).units()) / F64(batch)
    pitch = (260.0 + 380.0 * fullness) * (1.0 + 1.3 * variety * variety)
    Plink { pitch, bend: 1.6, loudness, seconds: 0.07 }
  } else {
    Plink { pitch: 160.0 + 260.0 * variety, bend: 0.5, loudness, seconds: 0.03 }
  }
}
