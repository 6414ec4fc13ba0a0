// The code of the refusal that a moderator gets for changing a name that has been merged.
pub const merged_code = "merged"
