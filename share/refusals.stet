// The codes of the refusals that the page does more about than show.
pub const name_taken = "name_taken"
