// Text that keeps its line breaks, such as several restrictions in one cell of a table.
pub view Lines(text: Str) { <span style.white-space="pre-line">{text}</span> }
