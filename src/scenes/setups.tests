// The desks that several files of scenes start from.
import ../main { accept, send }
import ../protocol { Verb }

// Spring (plan 1) shows the iris and the rose. Autumn (plan 2) wants the last of the rose's light.
pub fn plan_two_exhibitions() {
  lines = """
    HOURS 2027-03-01 2027-10-31 10
    CASE north 50
    CASE south 50
    OBJECT iris 5000 1 50
    OBJECT rose 5000 1 50
    PROPOSE spring 2027-03-01 2027-03-10
    LIST spring north iris
    LIST spring south rose
    PROPOSE autumn 2027-10-01 2027-10-10
    LIST autumn south rose
    """
  expect send("setup", lines).lines() == List<Str>.filled(10, "OK")
  accept(["PLAN spring", "PLAN autumn"])
}

// A way to save a change with each verb, or none if it only reads. TODAY has tests of its own.
pub table saving_line(verb: Verb) -> Str? {
  :case        => "CASE east 50"
  :hours       => "HOURS 2027-11-01 2027-11-01 7"
  :object      => "OBJECT tulip 1 1 50"
  :book        => "BOOK psalter 1 1 50 2"
  :revise      => "REVISE iris 6000 1 50"
  :shown       => "SHOWN lily 2026-02-01 2026-02-01 0 0 hall"
  :loan        => "LOAN lily 2027-07-01 2027-07-01 0 0 tate"
  :erase       => "ERASE lily 2026-01-01"
  :recall      => "RECALL lily 2027-06-01"
  :propose     => "PROPOSE winter 2027-12-01 2027-12-01"
  :move        => "MOVE spring 2027-03-02 2027-03-10"
  :list        => "LIST spring north lily"
  :unlist      => "UNLIST spring south"
  :changeovers => "CHANGEOVERS spring 7 mon"
  :pin         => "PIN summer north lily 2027-08-02 2027-08-02 50"
  :unpin       => "UNPIN summer north 2027-08-01"
  :plan        => "PLAN spring"
  :confirm     => "CONFIRM spring 1"
  :relight     => "RELIGHT autumn south 2027-10-05 40"
  :cancel      => "CANCEL autumn"
  :drop        => "DROP spring"
  :cases or :objects or :diary or :light or :lists or :pins => none
  :calendar or :exhibitions or :today or :help or :quit => none
}

pub fn prepare_for_saving_lines() {
  plan_two_exhibitions()
  accept([
    "REVISE rose 10000 1 40-50",
    "CASE south 40,50",
    "CONFIRM autumn 2",
    "OBJECT lily 5000 1 50",
    "SHOWN lily 2026-01-01 2026-01-01 0 0 hall",
    "LOAN lily 2027-06-01 2027-06-01 0 0 tate",
    "PROPOSE summer 2027-08-01 2027-08-02",
    "LIST summer north lily",
    "PIN summer north lily 2027-08-01 2027-08-01 50",
  ])
}
