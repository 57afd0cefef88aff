// What the tests of several modules share.
import ./sheet { BadSheet }

pub const records_header = "date,event,tag,sex,sire,dam,service,new_tag\n"
pub const facts_header = "fact,tag,date,parent_tag,parent_date\n"

// Each line that `parse` finds bad, as in "2: tag is missing".
pub fn faults_in<T: Owned>(text: Str, parse: fn(Str) -> T fails BadSheet) -> List<Text> {
  _ = parse(text) catch bad { return bad.remarks.map(it => "{it.line}: {it.message}") }
  []
}
