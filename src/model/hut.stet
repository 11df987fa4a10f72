// What every member may know about a hut. A form shows the message that follows each `where`.

pub type Name = Text
  where not it.is_blank() and it.char_count() <= 60, "Enter a name of up to 60 characters."

pub type Note = Text where it.char_count() <= 500, "Keep this to 500 characters."
pub type Bunks = Int where 1 <= it <= 99, "Enter a number from 1 to 99."

pub data Details { name: Name, area: Name, bunks: Bunks, directions: Note = "" }

// A hut that's closed takes no new trips, but keeps its lock and its history.
pub data Hut { details: Details, is_closed: Bool = false }
