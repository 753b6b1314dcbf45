// Times jobs, for the benchmarks and for the scripts that check a limit on time.

// Does the work, and adds the time that it takes to a total.
pub fn counting_time<T, E>(edit total: Duration, work: fn() -> T fails E) -> T fails E {
  start = Clock.monotonic()
  answer = work()
  total += Clock.monotonic() - start
  answer
}

// Does the work, and prints the time that it takes.
pub fn timed<T, E>(what: Str, work: fn() -> T fails E) -> T fails E {
  var time = 0s
  answer = counting_time(edit time, work)
  Console.print("{what}: {time}")
  answer
}

// Returns a job's best time on each input. Taking the inputs in turn, several times over, evens out
// a busy machine.
pub fn best_times<T, E>(inputs: [T], tries: Int, job: fn(T) fails E) -> List<Duration> fails E {
  var best = List.filled(inputs.size, forever)
  for _ in 0..tries {
    for at, input in inputs {
      var time = 0s
      counting_time(edit time, () => job(input))
      best[at] = min(best[at], time)
    }
  }

  best
}
