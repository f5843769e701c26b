// Handles one connection. A write gets its reply only once it's on disk.
import cores
import error
import net
import tasks
import zone { Zone }
import server/listener
import server/rules
import ./commands
import ./days { ClockDate }
import ./protocol
import ./reply { Refusal, refuse }
import ./reports
import ./state { database, State }
import ./suggestions
import ./timekeeper { date_at }
import ./units { Name }

const max_line_size = 8_192
const max_thinking_time = 60s

// A change saves every booking of each object that it touches.
pub const max_change_gib = 1

pub const options: listener.Options = listener.Options {
  idle_timeout: 30m,  // A person is typing, and may stop to think.
  // A command may have to compact the store's journal, which checks many ledgers without a pause.
  limits: tasks.Limits { cpu: :per_slice(10m) },
}

pub fn handle_connection(edit connection: listener.Connection, local: Zone) {
  loop {
    connection.mark_idle()  // A shutdown doesn't wait for a connection that is between requests.
    line = connection.read_line(max_line_size)
    if line.trim().is_empty() { continue }

    answer = respond(line, local)
    connection.send("{answer.text}\n")
    if answer.is_last { return }
  }
}

pub fn send_goodbye(socket: net.Conn, reason: listener.EndReason) {
  match reason {
    :full => _ = Net.write(socket, "ERR busy: try again later\n")
    :too_long => _ = Net.write(socket, "ERR bad: a line is {max_line_size} bytes at most\n")
    :draining | :idle | :stopped(_) | :closed | :aborted => {}
  }
}

type Answer { text: Text, is_last: Bool = false }

fn respond(line: [u8], local: Zone) -> Answer {
  carry_out(protocol.parse(line), local) catch e {
    match e {
      // After an unknown word, the client may be speaking another protocol, so its later lines
      // mustn't run as commands.
      Refusal(refusal) => Answer { text: refusal.reply(), is_last: refusal.reason is :unknown }
      error.Error(failure) => {
        Log.line("can't save a change: {failure}")
        Answer { text: explain_unsaved(failure) }
      }
    }
  }
}

// The store's status for a change that's over `max_change_bytes`, which it takes from HTTP.
const too_large_status = 413

const too_large = "ERR full: that change is too large to save"

fn explain_unsaved(failure: error.Error) -> Text {
  if not failure.had_no_effect() { return "ERR down: the change may not have been saved" }
  if failure.cause is :no_memory { return "{too_large} in the memory that the desk has left" }
  if failure.status == too_large_status {
    return "{too_large}: it would rewrite over {max_change_gib} GiB of bookings and plans"
  }

  "ERR down: the change wasn't saved"
}

fn carry_out(request: protocol.Request, local: Zone) -> Answer {
  // A report or a refusal saves nothing itself, but the date that it goes by mustn't be taken back.
  timekeeper.save_new_date(local)
  text = match request {
    :query(query) => read(local, (state, clock) => reports.run(state, query, clock))
    :command(command) => change(local, (state, clock) => commands.run(edit state, command, clock))
    :plan(name) => plan(name, local)
    :quit => "OK goodbye"
  }

  Answer { text, is_last: request is :quit }
}

fn plan(name: Name, local: Zone) -> Text {
  found = read(local, (state, clock) => suggestions.search(state, name, clock))
  found.shortfall() else change(local, (state, clock) => found.offer(edit state, name, clock))
}

// Runs `work` on what's saved, without holding up the other connections.
fn read<T: Copy + Owned>(
  local: Zone,
  work: pure fn(State, ClockDate) -> T fails Refusal uses nothing,
) -> T {
  (state, clock) = (database.state(), date_at(Clock.now(), local))
  limits = tasks.Limits { cpu: :total(max_thinking_time) }
  answer = tasks.isolated(
    limits: limits,
    () => cores.compute(() => work(state, clock)),
  ) catch tasks.StopReport(report) {
    match report.reason {
      :cpu | :memory => refuse(:full, "that's too much to work out at once")
      :canceled | :shutdown => refuse(:busy, "try again later")
      :panic => panic("a report or a search panicked")
    }
  }

  answer else refuse(:busy, "try again later")
}

// Runs `apply` on a draft of the State, and returns its reply once its edits are on disk. A refusal
// discards them. It's isolated so that there's still a reply if it runs out of memory.
fn change(
  local: Zone,
  apply: pure fn(edit State, ClockDate) -> Text fails Refusal uses nothing,
) -> Text {
  tasks.isolated(
    () => database.change(
      rules.no_caller(),
      (state, tx) => apply(edit state, date_at(tx.now, local)),
    )
  ) catch tasks.StopReport(report) {
    if report.reason is :panic { panic("a change panicked") }

    cause: error.Cause = if report.reason is :memory { :no_memory } else { :stopped }
    if report.had_side_effect { fail error.outcome_unknown("it was stopped", cause, :app) }
    fail error.failed("it was stopped", cause, :app)
  }
}
