const owners = Conditions { onward_links: 2, forbids: [:outdoors], instructions: ["Keep dry"] }

test "an onward loan may repeat the conditions, or add to them in any order" {
  same = owners.passed_on() else panic("the owner allows two more links")
  expect same == Conditions { ..owners, onward_links: 1 } and same.loosens(owners) is none

  stricter = Conditions {
    may_perform: false,
    forbids: [:paid, :outdoors],
    instructions: ["No oil lamps", "Keep dry"],
  }

  expect stricter.loosens(owners) is none and stricter.passed_on() is none
}

test "an onward loan can't drop or reword a condition" {
  last = Conditions { ..owners, onward_links: 0 }
  expect owners.loosens(owners) == :onward_links and last.loosens(last) == :onward_links
  expect Conditions { ..last, forbids: [:paid] }.loosens(owners) == :forbids
  expect Conditions { ..last, instructions: ["Keep dryish"] }.loosens(owners) == :instructions
  expect last.loosens(Conditions { ..owners, may_perform: false }) == :may_perform
}

test "a performance is permitted unless it's of a forbidden kind" {
  expect owners.permits([]) and owners.permits([:paid])
  expect not owners.permits([:paid, :outdoors])
  expect not Conditions { may_perform: false }.permits([])
}
