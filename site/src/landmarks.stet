// The ids of the parts of the page that game.stet scrolls to or focuses. The view that draws each
// part takes its id from here.

// In app.stet.
pub const top = "top"
pub const undo = "undo"

// In views/passenger_card.stet: the first row of buttons.
pub const overtures = "overtures"

// In views/forecast.stet: the whole box, and its last sentence.
pub const forecast = "forecast"
pub const outcome = "outcome"

// In views/conversation.stet.
pub const dialogue = "dialogue"
pub const first_line = "first-line"
