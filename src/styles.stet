// Styles that the testimony and the risers share.
import extra/tui { Style }

// The tile or mark that a check is showing as a slip.
pub const slip_style = Style { color: :red, bold: true, reverse: true }
