// PLAN, CONFIRM and CANCEL, when clients race or the machine fails.
import server/scenarios
import ../main { accept, race, send, with_server }
import ../replies { is_ok, last_line }
import ./setups { plan_two_exhibitions }

with scenarios

test "when three clients want the same light at once, just one gets it" {
  with_server(() => {
    plan_two_exhibitions()
    replies =
      race(["CONFIRM spring 1", "CONFIRM autumn 2", "LOAN rose 2027-06-01 2027-06-10 50 10 tate"])
    expect replies.count(reply => is_ok(reply)) == 1
    expect replies.count(reply => reply.starts_with("ERR light")) == 2
    expect last_line(send("reader", "DIARY rose")) == "OK 1 booking"
    expect (send("reader", "DIARY iris") != "OK 0 bookings") == is_ok(replies[0])
  })
}

test "a confirmation and longer hours at once can't both go through" {
  with_server(() => {
    plan_two_exhibitions()
    replies = race(["CONFIRM spring 1", "HOURS 2027-03-10 2027-03-10 10h01"])
    expect replies.count(reply => is_ok(reply)) == 1
    expect replies.count(reply => reply.starts_with("ERR light: iris")) == 1
  })
}

test "of two exhibitions that want one case at once, just one gets it" {
  with_server(() => {
    plan_two_exhibitions()
    accept([
      "OBJECT lily 5000 1 50",
      "MOVE autumn 2027-03-10 2027-03-12",
      "LIST autumn south lily",
      "PLAN autumn",
    ])

    replies = race(["CONFIRM spring 1", "CONFIRM autumn 3"])
    expect replies.count(reply => is_ok(reply)) == 1
    expect replies.count(reply => reply.starts_with("ERR clash")) == 1
  })
}

test "a plan can't be confirmed if its list was replaced while it was being made" {
  with_server(() => {
    plan_two_exhibitions()
    _ = race(["PLAN autumn", "LIST autumn south iris"])
    _ = send("ann", "CONFIRM autumn 3")
    expect send("ann", "DIARY rose") == "OK 0 bookings"
  })
}

test "a confirmation that's refused for its second object doesn't reserve its first" {
  with_server(() => {
    plan_two_exhibitions()
    expect is_ok(send("ann", "CONFIRM autumn 2"))
    expect send("ann", "CONFIRM spring 1").starts_with("ERR light: rose")
    expect send("ann", "DIARY iris") == "OK 0 bookings"
  })
}

// Each run has a crash, a power loss, a full disk or a failed sync at some step.
test "whatever fails, a plan is reserved whole or not at all, and a confirmed one is kept" {
  with_server(() => {
    plan_two_exhibitions()
    reply = simulate(() => send("ann", "CONFIRM spring 1"))

    was_saved = is_ok(send("bo", "CALENDAR spring"))
    expect was_saved or not reply.contains("OK spring is confirmed")
    expect not was_saved or not reply.contains("wasn't saved")
    for object in ["iris", "rose"] {
      count = last_line(send("bo", "DIARY {object}"))
      expect count == if was_saved { "OK 1 booking" } else { "OK 0 bookings" }
    }
  })
}

test "whatever fails, a cancellation frees all of a plan or none of it" {
  with_server(() => {
    plan_two_exhibitions()
    expect is_ok(send("setup", "CONFIRM spring 1"))
    reply = simulate(() => send("ann", "CANCEL spring"))

    is_kept = is_ok(send("bo", "CALENDAR spring"))
    expect not is_kept or not reply.contains("OK spring is a proposal again")
    expect is_kept or not reply.contains("wasn't saved")
    for object in ["iris", "rose"] {
      count = last_line(send("bo", "DIARY {object}"))
      expect count == if is_kept { "OK 1 booking" } else { "OK 0 bookings" }
    }
  })
}
