// The rows that the server saves. A form shows the message that follows each `where`.
import time
import ../share/stages { Stage }

pub type Name = Text
  where not it.is_blank() and it.char_count() <= 100, "Enter a name of up to 100 characters."

pub type Note = Text where it.char_count() <= 1_000, "Keep this to 1,000 characters."

// `briefing` is shown to everyone who has a job in the count.
pub data Count { name: Name, night: time.Date, briefing: Note, stage: Stage }

pub data Zone { name: Name, route: Note }
