// README.md tells the library's users to start from this program, so it has to keep working.

test "the library's demo pays each author from one firm's fee, however much the other firm reads" {
  expect main() == 0
  expect Console.print.calls.map(call => call.args.t)
    == ["Brandt gets 200.00, or 396.00 if pooled", "Chen gets 200.00, or 4.00 if pooled"]
}
