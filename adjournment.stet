// Adjourns a court hearing, moves the hearings that depend on it, and tells their parties in time.

pub module
