// The sets of files that these tests save, and what muster says of them. Each has the text of
// members.dat, dues.dat and offices.dat.
import ../samples { ann, bob, cy, dee, dues, member, offices, roll }

pub fn original() -> List<Text> { [roll([ann(), bob(), cy()]), dues, offices] }

// Cy has left, and Dee has joined and paid. The offices are as they were.
pub fn dee_replaces_cy() -> List<Text> {
  [roll([ann(), bob(), dee()]), dues + "4|20270108|25\n", offices]
}

// After `dee_replaces_cy`, Eli joins and pays.
pub fn then_eli_joins() -> List<Text> {
  [roll([ann(), bob(), dee(), member(5, "Eli")]), dee_replaces_cy()[1] + "5|20270109|25\n", offices]
}

// After `dee_replaces_cy`, Ann becomes Anne, and Dee takes the chair. Neither set has a gap or a
// missing end beside the other, so either would pass for the later save.
pub fn then_ann_is_renamed() -> List<Text> {
  [roll([member(1, "Anne"), bob(), dee()]), dee_replaces_cy()[1], "Chair|4\nBugler|\n"]
}

// Dee joins, pays and takes an office. The original files would pass for a later save than this.
pub fn dee_in_every_file() -> List<Text> {
  [roll([ann(), bob(), cy(), dee()]), "4|20270108|25\n" + dues, "Chair|1\nBugler|4\n"]
}

// A save that stopped partway through a record of its second file.
pub fn cut_in_dues() -> List<Text> {
  [roll([ann(), bob(), dee()]), "1|20260105|25\n2|20", offices]
}

// With exit code 0, this can't be told from a finished save that removed the last office.
pub fn cut_in_last_file() -> List<Text> { copy dee_replaces_cy()[..2] + ["Chair|1\n"] }

pub const cy_removed = "Removed from members.dat: number: 000003 | name: Cy | joined: 19990131\n"
pub const bugler_removed = "Removed from offices.dat: office: Bugler | holder: (blank)\n"
pub const one_kept = "Kept during this session: 1 save.\n"
pub const none_kept = "A save couldn't be kept during this session.\n"
