// What a button sends, so that it's refused if the table has been edited since it was drawn.
import ../../src/tables { Sheet, Stamp }

pub fn stamp_of(sheet: Sheet) -> Stamp { Stamp { id: sheet.id, revision: sheet.revision } }
