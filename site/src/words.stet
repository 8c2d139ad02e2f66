// How the water, and a salmon's refusals, are put to the player.
import ./moves { Refusal }
import ./soundings { Sounding }

pub data Advice { fault: Text, detail: Text, remedy: Text }

pub fn advice_on(reason: Refusal) -> Advice {
  (fault, detail, remedy) = match reason {
    :pool_too_shallow(height, depth) => (
      "Pool too shallow",
      "A leap of {rounded_up(height)} needs {rounded_up(moves.depth_to_leap(height))} of water, and has {rounded_down(depth)}.",
      "Deepen it with a weir below, or make the step lower.",
    )
    :too_high(height) => (
      "Too high to leap",
      "This step is {rounded_up(height)}, and a salmon clears {rounded_down(moves.highest_leap)}.",
      "Split it with another weir below.",
    )
    :crest_too_thin(depth) => (
      "Too little water on the crest",
      "A salmon needs {rounded_up(moves.swim_depth)} to aim at, and there's {rounded_down(depth)}.",
      "Give each weir just one notch, to gather the flow.",
    )
    :too_shallow(depth) => (
      "Too shallow to swim",
      "A salmon needs {rounded_up(moves.swim_depth)}, and there's {rounded_down(depth)}.",
      "Draw a weir across the channel to hold a pool.",
    )
    :too_fast(speed) => (
      "Too fast to swim",
      "The current is {per_second(speed)}, and a salmon manages {per_second(moves.burst_speed)}.",
      "Slow it with a weir or a boulder.",
    )
    :too_steep(step) => (
      "Too steep to swim",
      "The water steps by {rounded_up(step)}, with no pool to leap to.",
      "Draw a weir below, to drown the step.",
    )
    :too_tired => (
      "Nowhere to rest",
      "A salmon's strength gives out here.",
      "Make slack water just below, with a boulder or a weir.",
    )
    :no_water_ahead | :nothing_to_leap => ("No way on", "The water ends here.", "Try another line.")
  }

  Advice { fault, detail, remedy }
}

pub fn describe(water: Sounding) -> Text {
  verdict = if water.depth < moves.swim_depth {
    "too shallow to swim"
  } else if water.speed > moves.burst_speed {
    "too fast to swim"
  } else if moves.is_restful(water) {
    "a place to rest"
  } else {
    "no place to rest"
  }

  "{rounded_down(water.depth)} deep, {per_second(water.speed)}: {verdict}"
}

// What's needed is rounded up and what's there is rounded down, so that they never look equal.
pub fn rounded_up(millimeters: Int) -> Text { "{millimeters.ceil_div(10)} cm" }

pub fn rounded_down(millimeters: Int) -> Text { "{millimeters / 10} cm" }

fn per_second(millimeters: Int) -> Text {
  "{(F64(millimeters.ceil_div(100)) / 10).to_fixed(1)} m/s"
}

expect describe(Sounding { depth: 400, level: 0, speed: 700 })
  == "40 cm deep, 0.7 m/s: a place to rest"

expect describe(Sounding { depth: 400, level: 0, speed: 701 })
  == "40 cm deep, 0.8 m/s: no place to rest"

expect advice_on(:pool_too_shallow(600, 749)).detail
  == "A leap of 60 cm needs 75 cm of water, and has 74 cm."

expect advice_on(:too_high(801)).detail == "This step is 81 cm, and a salmon clears 80 cm."

expect advice_on(:crest_too_thin(119)).detail
  == "A salmon needs 12 cm to aim at, and there's 11 cm."

expect advice_on(:too_fast(3501)).detail == "The current is 3.6 m/s, and a salmon manages 3.5 m/s."
