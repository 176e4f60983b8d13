// A closed path, which can be followed lap after lap.
import ./path { Path }

// The lap runs from the start line round to it again. Each whole turn adds a full circle to the
// heading, so a figure of eight makes none.
pub type Circuit { pub readonly lap: Path, pub readonly whole_turns: Int }

internal fn Circuit.of(take lap: Path, whole_turns: Int) -> Circuit { Circuit { lap, whole_turns } }
