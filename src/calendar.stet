// A season has one show a week, and its weeks are numbered from 1.

pub const last_week = 12

pub fn is_finale(week: Int) -> Bool { week == last_week }
