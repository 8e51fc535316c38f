// The game's words that several tests look for.

pub const skipped = "The rest of that line was skipped."
pub const idle_winter = "[Year 1, winter: 4 workers free]"
pub const none_found = "The adviser finds no safe schedule for that."
pub const no_schedule = "There's no schedule to follow. Try 'schedule forge'."
pub const can_undo = "You can still 'undo'."
pub const ask_again = "Type 'end' again if it has to be."
pub const roofs = "The roofs would take planks that you can't spare:"

pub fn melting_warning(name: Str) -> Text {
  "Now no new {name} can be made without melting! {can_undo}"
}

pub fn doubt_warning(name: Str) -> Text {
  "Now the adviser sees no way to make a new {name}. {can_undo}"
}
