// The screen's colors. None of them says anything that words or a mark don't also say.
import extra/tui { Color, Style }
import ./groups { Verdict }
import ./site { Level, Site }
import ./watch { Condition }

pub const muted = Style { dim: true }
pub const calm = Style { color: :green }
pub const missing = Style { color: :magenta, bold: true }
pub const rain = Style { color: :cyan }
pub const rising = Style { color: :yellow, bold: true }
pub const danger = Style { color: :red, bold: true }

const orange = Color.numbered(208)

pub fn of_level(level: Level, site: Site, is_unacknowledged: Bool) -> Style {
  color: Color = match site.levels.count(other => other.mm_per_day > level.mm_per_day) {
    0 => :red
    1 => orange
    else => :yellow
  }

  Style { color, bold: true, reverse: is_unacknowledged }
}

pub fn of_condition(condition: Condition) -> Style {
  match condition {
    :silent | :unmeasured | :measured(:too_new | :uphill) => missing
    :measured(:accelerating) => danger
    :measured(:rising | :paused) => rising
    :measured(:rain_response) => rain
    :measured(:steady | :slowing) => Style {}
  }
}

// "No" isn't green, since a slope can be fast without accelerating.
pub fn of_verdict(verdict: Verdict) -> Style {
  match verdict {
    :shared(_) | :isolated(_) => danger
    :too_early(_) => rising
    :unknown(_) => missing
    :not_accelerating => Style { bold: true }
  }
}

const fit_colors: [Color; 4] = [:blue, :cyan, :yellow, :red]

// From the longest span to the shortest.
pub fn of_fit(index: Size) -> Style { Style { color: fit_colors[index % fit_colors.size] } }
