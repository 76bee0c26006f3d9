// The sizes that the server enforces and the page explains.
pub const max_guests = 12
