// Where the parts of the page go, in pixels from its top left corner. Spacing within a part is in
// that part's module.

pub const page_width = 1240
pub const margin = 40

// A title of several lines moves everything else down.
pub const title_baseline = 48
pub const title_width = page_width - 2 * margin

// The damper's name is on this line too, above the legend.
pub const subtitle_baseline = 72

pub const plot_left = margin
pub const plot_right = 840
pub const plot_top = 100
pub const plot_bottom = 690

pub const legend_left = 930
pub const legend_right = 1204
pub const counts_top = 110
pub const key_top = 552

// The page ends here, unless rows that were left off are listed below.
pub const chart_bottom = 756
