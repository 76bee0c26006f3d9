// The sizes that the server enforces and the page explains.
pub const max_guests = 12
pub const max_topics = 60
pub const max_topic_length = 80
