// These match the variables in style.css.
pub const text = "#e8f4fb"
pub const muted = "#9db8ca"
pub const guess = "#ffc857"
pub const truth = "#6dffa8"
