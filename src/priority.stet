// Chooses among one camera's filters.
import ./light { Light, Window }

// A filter that still needs pictures, the light to expose them for, and when they can be taken.
pub data Chance { filter: Size, light: Light, window: Window }

// Returns the usable filter whose window closes first. A tie goes to the one that's listed first.
pub fn most_urgent(chances: [Chance], now: Duration) -> Chance? {
  claim if result is some(chosen) {
    chosen.window.opens <= now <= chosen.window.closes
      and any chance in chances { identical(chance, chosen) }
  }

  claim every other in chances {
    if other.window.opens <= now <= other.window.closes {
      result is some(chosen) and chosen.window.closes <= other.window.closes
    }
  }

  chances.filter(chance => chance.window.contains(now)).min_by(chance => chance.window.closes)
}

// Returns the filter that will become usable next.
pub fn next_to_open(chances: [Chance], now: Duration) -> Chance? {
  chances.filter(chance => chance.window.opens > now).min_by(chance => chance.window.opens)
}
