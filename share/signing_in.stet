// A sign-in ends this long after its person last opened a screen or saved anything.
pub const idle_limit = 30m
