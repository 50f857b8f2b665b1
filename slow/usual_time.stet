// Checks that each long piece takes its usual processor time when the server is busy near its end.
// This needs a quiet machine, on which no command takes 20 seconds. After `stet build`, run:
//
//     PROGRAM=tmp/main PORT=7440 stet run slow/usual_time.stet
import tasks
import ../test/client { interrupt, time_server, with_director }
import ../test/long { Case, cases }

fn time_twice(case: Case) {
  usual = time_server("20s", scenario: port => {
    with_director(port, director => case.play(edit director))
  })

  var interruption = 0s
  used = time_server("20s", scenario: port => {
    (_, took) = tasks.all(
      () => with_director(port, director => case.play(edit director)),
      () => interrupt(port, delay: usual * 4 / 5),
    )

    interruption = took
  })

  Console.print("{case.repeats} phrases took {usual}, and then {used - interruption}")
  if used - interruption > usual * 4 / 3 { panic("an interruption made a search much slower") }
}

fn main() {
  for case in cases { time_twice(case) }
}
