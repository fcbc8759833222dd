expect parse("  ROSTER ") == :roster
expect parse("roster now") fails :unknown_command
expect parse("Dot cheats REX") == :book(:bout(Bout { winner: :dot, loser: :rex, finish: :dirty }))
expect parse("dot tickles rex") fails :unknown_command
expect parse("dot beats hulk") fails :unknown_name("hulk")
expect parse("sal saves pip") == :book(:run_in(RunIn { intruder: :sal, deed: :save, target: :pip }))
expect parse("cut run-in 2") == :book(:cut_run_in(2))
expect parse("cut 2") == :book(:cut(2))
expect parse("main 1") == :book(:main_event(1))
expect parse("cut 99999999999999999999") fails :not_a_number(_)
expect parse("Promise sal DOT 6") == :book(:promise(Pair.of(:dot, :sal), 6))
expect parse("promise dot hulk 6") fails :unknown_name("hulk")
expect parse("promise dot sal soon") fails :not_a_week("soon")
expect parse("promise dot sal") fails :unknown_command
expect parse("cut promise") == :book(:cut_promise)
expect parse("Postpone") == :book(:postpone)
expect parse("postpone 2") fails :unknown_command
expect parse("cut postpone") == :book(:cut_postponement)

test "an escape code isn't echoed to the terminal" {
  expect not Misread.unknown_name("\u{1b}[2J").message().contains("\u{1b}")
  expect not Misread.not_a_number("\u{1b}[2J").message().contains("\u{1b}")
  expect not Misread.not_a_week("\u{1b}[2J").message().contains("\u{1b}")
}
