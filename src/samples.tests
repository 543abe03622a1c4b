// A closet that several modules' tests share.

// web needs db, which needs nas. Each command is one word, so that a test can script it.
pub const closet_json: Str = embed "../test/closet.json"
