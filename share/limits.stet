// The sizes that the server enforces and the page explains.
pub const max_guests = 12
pub const max_topics = 60
pub const max_topic_length = 80
pub const min_players = 3  // With one insider, the tallies would show their pick.
pub const candidate_count = 8
