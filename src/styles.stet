// The styles and marks that mean the same on every page.
import extra/tui { Run, Style }
import ./slot_lines

pub const dim = Style { dim: true }
pub const water = Style { color: :cyan, bold: true }

// For a warning, a loss, a shortage or a refusal.
pub const alert = Style { color: :red, bold: true }

// The marks that end a crop's row, in a field's details and in the crop list.
pub fn warning_marks(is_too_soon: Bool, is_at_risk: Bool) -> List<Run> {
  [
    Run { text: if is_too_soon { " ! too soon" } else { "" }, style: alert },
    Run { text: if is_at_risk { " {slot_lines.risk_mark}" } else { "" }, style: water },
  ]
}
