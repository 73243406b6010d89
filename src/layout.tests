// The last of the 80 columns has the scroll bar.
pub fn fits(rows: [Line]) -> Bool { to_text(rows).lines().all(line => line.char_count() < 80) }
