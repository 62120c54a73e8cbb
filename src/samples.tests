// The example association, for the other tests.
import ./checks { CheckedSet }
import ./endings { Ending }
import ./layout { Layout }

pub const layout_json: [u8] = embed "../example/layout.json"

pub fn example() -> Layout { layout.parse(layout_json) }

pub fn member(number: Int, name: Str) -> Text { "{number.zero_pad(6)}{name.pad_end(20)}19990131\n" }

// Returns members.dat with these lines.
pub fn roll(members: [Text]) -> Text { "{members.size}\n{members.join("")}" }

pub fn ann() -> Text { member(1, "Ann") }
pub fn bob() -> Text { member(2, "Bob") }
pub fn cy() -> Text { member(3, "Cy") }
pub fn dee() -> Text { member(4, "Dee") }

pub const dues = "1|20260105|25\n2|20260106|25\n"
pub const offices = "Chair|1\nBugler|\n"

pub fn killed(signal: Int) -> Ending { :troubled(:killed(signal), false) }
pub fn exited(code: Int) -> Ending { :troubled(:exited(code), false) }

pub fn checked(layout: Layout, texts: [Text]) -> CheckedSet {
  checks.check(layout, texts.map(text => some(copy text.bytes)))
}

// A list of names, and a control file that counts them.
pub fn with_control() -> Layout {
  layout.parse(
    `{"files":[{"name":"names","format":"separated","key":["name"],"fields":[{"name":"name"}]},`
      + `{"name":"totals","format":"separated",`
      + `"fields":[{"name":"names","kind":"number","counts":"names"}]}]}`
  )
}
