// Follows the letters after a word's last apostrophe, to tell if they overrun a contraction: if
// they begin with s, t, d, m, re, ve or ll and go on past that, as in "he'sa".

// What the letters after a word's last apostrophe are so far.
pub type Suffix =
  // The word has no apostrophe, or it has overrun since the last one.
  | absent
  | empty
  | needs_e
  | needs_l
  // These are all of a contraction's letters, so one more would overrun it.
  | whole
  | other

pub table Suffix.after(self, key: Char) -> Suffix {
  :absent or :whole | _                        => :absent
  :empty            | 's' or 't' or 'd' or 'm' => :whole
  :empty            | 'r' or 'v'               => :needs_e
  :empty            | 'l'                      => :needs_l
  :needs_e          | 'e'                      => :whole
  :needs_l          | 'l'                      => :whole
  _                 | _                        => :other
}
