// Walks through the houses of week 42, which most examples are set in.

// Shortest quiet ways out.
pub const monday_way = "eeneesseesnenesneee"
pub const tuesday_way = "seeneeeeesnneeeesssseswwwsswwnwnwswwwwww"

pub const friday_way =
  "eneeessseennenenwnwnnwwnenwwwssswwsswseeesseseeeeeneseneeeeeeenreswnnwwnwwswwww"

// A quiet walk on Monday to where there's no quiet way out.
pub const monday_dead_end = "eeneswsww"

// A quiet walk on Wednesday, after which `sw` shoves the cat.
pub const wednesday_to_cat = "enseeneseseeenseersneeneswneesssswwwwww"
