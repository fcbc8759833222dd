// A season has one show a week, and its weeks are numbered from 1.

pub const last_week = 12

pub type Week = Int where 1 <= it <= last_week

pub fn is_finale(week: Int) -> Bool { week == last_week }
