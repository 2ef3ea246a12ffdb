// A simulated wind farm. A reading is the size of a blade's acceleration, in m/s².

import random { Rng }

pub const blades_per_turbine = 3

// The share of the blades that have a crack.
const crack_rate = 0.015

// The three blades of a turbine feel the same wind, which drifts around the mean for its site.
pub type Turbine { rng: Rng, mean_wind: F32, wind: F32, blades: [Blade; blades_per_turbine] }

// A cracked blade hums like a sound one, but knocks now and then. So its median hides the crack,
// and its 95th percentile shows it.
type Blade { gain: F32, knock_rate: F32 }

pub fn Turbine.new(farm_seed: Int, number: Int) -> Turbine {
  var rng = random.stream(farm_seed, number)
  mean_wind = F32(8.0 + 1.5 * rng.float())
  blades = [Blade.new(edit rng), Blade.new(edit rng), Blade.new(edit rng)]
  Turbine { rng, mean_wind, wind: mean_wind, blades }
}

fn Blade.new(edit rng: Rng) -> Blade {
  gain = F32(0.0095 + 0.001 * rng.float())
  Blade { gain, knock_rate: if rng.chance(crack_rate) { 0.1 } else { 0.002 } }
}

// The simulation knows this, and the monitor has to find it out from the readings.
pub fn Turbine.is_cracked(self, blade: Int) -> Bool { @blades[blade].knock_rate > 0.01 }

// Lets the wind change, and returns the next reading from each blade.
pub fn Turbine.sample(edit self) -> [F32; blades_per_turbine] {
  (gust, _) = @rng.float32_pair()
  @wind += 0.02 * (@mean_wind - @wind) + (gust - 0.5)

  var readings = [F32(0); blades_per_turbine]
  for at, blade in @blades {
    (sway, luck) = @rng.float32_pair()
    hum = blade.gain * @wind * @wind * (0.6 + 0.8 * sway)
    readings[at] = if luck < blade.knock_rate { 5.0 * hum } else { hum }
  }

  readings
}
