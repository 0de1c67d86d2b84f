// The least and the greatest that a number can be. A type's `where`, its field and the message that
// refuses an entry all read the same Limits, so that's the one place to change them.
pub data Limits<N> { low: N, high: N }
