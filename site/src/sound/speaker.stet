// All sound leaves through this port, so a test can hear exactly what the page plays.

pub table Voice | label: Str {
  harp          | "Harp"
  chime         | "Chime"
  organ         | "Organ"
}

// The caller gives each tone a new id.
pub port Speaker {
  start(id: Int, hertz: F64, voice: Voice)
  retune(id: Int, hertz: F64)

  // The tone rings on for as long as its voice does.
  release(id: Int)

  // Every tone so far, and its echo, is gone within a quarter of a second. Later ones are
  // untouched.
  silence()
}
