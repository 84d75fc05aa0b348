// Suggests the best completions of what has been typed, from a list of phrases with scores.

pub module
