{
  "text: This changed to “{text}” while you were editing.": "This changed while you were editing. It now says:\n\u2068{text}\u2069"
}
