pub fn quiet_board() -> Switchboard { Switchboard { lines: [none; line_count] } }
