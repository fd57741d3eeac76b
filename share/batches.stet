// The most explanations that can be ticked, and accepted together.
pub const largest_batch = 200
