// The rows that the server saves.
import ../share/permission { Permission }

// A form shows the message that follows each `where`.
pub type Credit = Text
  where not it.is_blank() and it.char_count() <= 120,
    "Say how you'd like to be credited, in up to 120 characters."

// `email` is the confirmed address of whoever gave it, since anyone can type any name or credit.
pub data Statement { credit: Credit, email: Text, permission: Permission, given_at: Moment }
