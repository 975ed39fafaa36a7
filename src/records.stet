// The rows that the server saves.
import ../share/permission { Permission }

// A form shows the message that follows each `where`.
pub type Credit = Text
  where not it.is_blank() and it.char_count() <= 120,
    "Say how you'd like to be credited, in up to 120 characters."

pub data Statement { credit: Credit, permission: Permission, given_at: Moment }
