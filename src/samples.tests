// The example association, for the other tests.
import ./layout { Layout }

pub const layout_json: [u8] = embed "../example/layout.json"

pub fn example() -> Layout { layout.parse(layout_json) }

pub fn member(number: Int, name: Str) -> Text { "{number.zero_pad(6)}{name.pad_end(20)}19990131\n" }

// Returns members.dat with these lines.
pub fn roll(members: [Text]) -> Text { "{members.size}\n{members.join("")}" }
