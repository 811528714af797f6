// Where things go on the poster, in pixels from its top left.

pub const width = 2400.0
pub const height = 1920.0
pub const margin = 44.0  // The frame takes up this much on each side.
pub const left = margin
pub const right = width - margin

pub const title_middle = 116.0
pub const subtitle_middle = 192.0
pub const heading_bottom = 225.0
pub const curtain_middle = 672.0
pub const curtain_height = 580.0
pub const dates_middle = 1184.0
pub const horizon = 1210.0
pub const panel_top = 1660.0                        // The lake ends here, and the captions begin.
pub const caption_width = (right - left) / 3 - 175  // The rest of a panel is for its emblem.
