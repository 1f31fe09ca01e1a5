// A table cell's plain text, in an element so that the tests can measure where it's drawn.

// A blank cell is left empty, which keeps it and its label off a card.
pub view CellText(text: Str) {
  if not text.is_empty() { <span>{text}</span> }
}
