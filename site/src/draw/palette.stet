// The colors of each season.
import shading { Rgb, rgb, smoothstep }
import ../seasons { Season, Year }

// `grass` is a tint, and `petals` are flowers or fallen leaves. `silt` clouds the water, and `snow`
// covers the land.
pub data Palette {
  sun: Rgb,
  grass: Rgb,
  petals: Rgb,
  leaves: Rgb,
  other_leaves: Rgb,
  leaf_fall: F32,
  deep: Rgb,
  silt: F32,
  snow: F32,
}

pub Palette is vector

pub fn Palette.of(year: Year) -> Palette {
  before = of_season(year.fading_from)
  before + (of_season(year.season) - before) * smoothstep(0, 6, F32(year.seconds))
}

fn of_season(season: Season) -> Palette {
  match season {
    :spring => Palette {
      sun: rgb(1, 1, 0.97),
      grass: rgb(1, 1.05, 1),
      petals: rgb(0.8, 0.68, 0.8),
      leaves: rgb(0.17, 0.36, 0.045),
      other_leaves: rgb(0.42, 0.52, 0.09),
      leaf_fall: 0.1,
      deep: rgb(0.004, 0.115, 0.18),
      silt: 1,
      snow: 0,
    }
    :summer => Palette {
      sun: rgb(1.1, 1.04, 0.9),
      grass: rgb(1.8, 1.25, 1.1),
      petals: rgb(1, 0.7, 0.05),
      leaves: rgb(0.07, 0.23, 0.03),
      other_leaves: rgb(0.17, 0.32, 0.035),
      leaf_fall: 0.2,
      deep: rgb(0.004, 0.11, 0.16),
      silt: 0.1,
      snow: 0,
    }
    :autumn => Palette {
      sun: rgb(1.05, 0.94, 0.82),
      grass: rgb(1.55, 0.9, 1),
      petals: rgb(0.75, 0.16, 0.02),
      leaves: rgb(0.85, 0.42, 0.03),
      other_leaves: rgb(0.7, 0.1, 0.025),
      leaf_fall: 1.1,
      deep: rgb(0.008, 0.12, 0.15),
      silt: 0.6,
      snow: 0,
    }
    :winter => Palette {
      sun: rgb(0.88, 0.95, 1.06),
      grass: rgb(1.4, 0.7, 2),
      petals: rgb(0.2, 0.13, 0.07),
      leaves: rgb(0.3, 0.33, 0.42),
      other_leaves: rgb(0.36, 0.3, 0.32),
      leaf_fall: 0,
      deep: rgb(0.006, 0.08, 0.15),
      silt: 0.3,
      snow: 1,
    }
  }
}
