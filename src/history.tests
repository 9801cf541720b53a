import system { FakeDisk }
import unix { FakeProcess }
import ./sample_folder { file_amounts, leave_waiting, paying_ann, rejection }
import ./samples { ann }

with Fs, Disk, FileInfo, FileControl = FakeDisk.new(), Process = FakeProcess.new()

// A further notice's number is `lead` times ten to the `power`, written after some zeros.
type Few = Int where 0 <= it <= 2
type Power = Int where 0 <= it <= 25
data Numbering { zeros: Few, lead: Few, power: Power }
type Numberings = List<Numbering> where it.size <= 6

fn Numbering.value(self) -> i128 {
  var value = i128(@lead)
  for _ in 0..@power { value *= 10 }
  value
}

fn Numbering.name(self) -> Text { "notice-{"0".repeat(@zeros)}{@value()}.txt" }

test "the tenth submission is replayed after the ninth" {
  file_amounts(11)
  expect load("acme", is_first: false).agency.held == paying_ann(11)
}

test "the first reason stands, by the value of each notice's number" (further: Numberings) {
  leave_waiting()
  var names: List<Text> = ["notice.txt"]
  for one in further.sorted_by(one => (one.value(), one.name())) { names.push_unique(one.name()) }
  for name in names { io.save("acme/0001/{name}", rejection(name)) }
  for name in names {
    expect load("acme", is_first: false).agency.rejected[ann()].reason == name
    io.remove("acme/0001/{name}")
  }
}
