// Everything that a table says, which is what a reviewer approves.

pub type Title = Text
  where not it.is_blank() and it.char_count() <= 100, "Enter a title of up to 100 characters."

pub type Note = Text where it.char_count() <= 500, "Keep this to 500 characters."

pub data Content { title: Title, purpose: Note = "" }
