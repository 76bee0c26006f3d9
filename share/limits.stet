// The sizes that the server enforces and the page explains.
pub const max_guests = 12
pub const max_name_length = 30  // of a guest's
pub const max_topics = 60
pub const max_topic_length = 80
pub const max_starters = 3  // of one topic's own
pub const max_starter_length = 80
pub const min_players = 3  // With one insider, the tallies would show their pick.
pub const candidate_count = 8

// Anyone can sign up, so these keep one account from filling the server.
pub const max_parties = 50  // that one person is at
pub const max_games = 500   // in one party
