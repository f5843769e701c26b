// What the desk says. A reply is any number of indented lines, and then one that starts with OK or
// ERR.
import unicode

pub type Reason =
  | unknown    // There's no such command.
  | usage      // The command has the wrong number of words.
  | bad        // A word is malformed or out of range.
  | missing    // There's nothing by that name.
  | exists     // The name is taken.
  | date       // The days have to be past, or have to be still to come.
  | clash      // An object or a case would be booked twice on one day.
  | light      // An object would get too much light.
  | confirmed  // The exhibition is confirmed, so it can't be edited.
  | gaps       // No way was found to keep every case filled.
  | stale      // Something has changed since the plan was made.
  | busy       // The server has too much to do.
  | full       // One of the desk's quotas is used up.

// A request that was turned down, and changed nothing.
pub data Refusal { reason: Reason, detail: Text }

pub fn refuse(reason: Reason, take detail: Text) -> never { fail Refusal { reason, detail } }

pub fn Refusal.reply(self) -> Text { "ERR {@reason.name}: {@detail}" }

// Lines up the rows in columns above the last line. Without rows, it leaves out the headings too.
pub fn listing(headings: List<Text>, rows: List<List<Text>>, last_line: Str) -> Text {
  if rows.is_empty() { return last_line }

  var reply = ""
  for line in unicode.format_table([headings] + rows, []).lines() { reply.add("  {line}\n") }
  reply + last_line
}
