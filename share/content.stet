// Everything that a table says, which is what a reviewer approves.
import ./limits { Limits }
import ./region { Region }

pub type Title = Text
  where not it.is_blank() and it.char_count() <= 100, "Enter a title of up to 100 characters."

pub type Note = Text where it.char_count() <= 500, "Keep this to 500 characters."

// `scope` is the table's declared ranges.
pub data Content { title: Title, purpose: Note = "", scope: Region }

// What the form that starts or describes a table has.
pub data Details { title: Title, purpose: Note = "", ranges: Limits }

pub fn Content.details(self) -> Details {
  Details { title: @title, purpose: @purpose, ranges: Limits(@scope) }
}
