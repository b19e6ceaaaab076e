import ./link { Link }

// What a play or a loop has to fit: one player's link, and the bytes of its memory.
pub data Budget { link: Link, memory: Int }
