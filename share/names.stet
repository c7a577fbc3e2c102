// People choose the names of wineries, tanks, doorways and corners, and the app puts them into its
// sentences.

// A line break would let a name write its own paragraph in an email, and a change of direction
// would turn the price that follows it around. Names are saved as they were typed, so call this on
// one that goes into a sentence.
pub fn plain(name: Str) -> Text {
  var shown = ""
  for char in name.chars {
    shown.push_char(if is_unruly(char) { ' ' } else { char })
  }

  shown
}

table is_unruly(char: Char) -> Bool {
  '\0'..='\u{1f}' or '\u{7f}'..='\u{9f}' => true              // controls
  '\u{2028}' or '\u{2029}'               => true              // the end of a line or a paragraph
  '\u{61c}' or '\u{200e}' or '\u{200f}'  => true              // direction marks
  '\u{202a}'..='\u{202e}' or '\u{2066}'..='\u{2069}' => true  // changes of direction
  else                                   => false
}
