// The smoothing settings that a fit chooses among.

// How far an estimate moves toward each new day's sales: 0 ignores the day, and 1 forgets the past.
pub type Weight = F32 where 0.0 <= it <= 1.0

// The weights that Holt-Winters calls alpha, beta and gamma.
pub data Settings { level: Weight, trend: Weight, season: Weight }

// The share of a day's miss that goes into each estimate. Each is from 0 to 1.
pub data Gains { level: F32, trend: F32, season: F32 }

pub spec fn Gains.are_shares(self) -> Bool {
  0.0 <= @level <= 1.0 and 0.0 <= @trend <= 1.0 and 0.0 <= @season <= 1.0
}

pub fn gains(settings: Settings) -> Gains {
  claim result.are_shares()

  Gains {
    level: settings.level,
    trend: settings.level * settings.trend,
    season: (1.0 - settings.level) * settings.season,
  }
}

// 300 settings. Each list starts with its smallest weight, so a tie goes to the steadiest settings.
pub const default_grid: List<Settings> = grid(
  [0.02, 0.05, 0.1, 0.15, 0.2, 0.3, 0.4, 0.5, 0.7, 0.9],
  [0.0, 0.01, 0.03, 0.1, 0.2],
  [0.05, 0.1, 0.15, 0.2, 0.3, 0.5],
)

// Returns every combination of the weights, ordered by level, then by trend and then by season.
pub fn grid(levels: [Weight], trends: [Weight], seasons: [Weight]) -> List<Settings> {
  var all = List<Settings>()
  for level in levels {
    for trend in trends {
      for season in seasons { all.push(Settings { level, trend, season }) }
    }
  }

  all
}
