import ./orders { Order, next_place }
import ./places
import ./samples { term }

test "the carets are under just the part that the order rewrites" (seed: u64, order: Order) {
  samples.for_each_exercise(seed, exercise => {
    definitions = exercise.definitions
    var lines = List<Text>()
    reduction = Reduction(names.resolve(exercise.start), order, definitions, max_steps: 3)
    ending = list_steps(reduction, :plain, line => lines.push(line))

    var marks = 0
    for at, line in lines {
      (some(first), some(last)) = (line.find('^'), line.find_last('^')) else continue
      above = lines[at - 1]
      whole = term(above[3..])
      place = next_place(whole, order, definitions) else panic("a finished line is marked")
      expect term("{above[3..first]}hole{above[last + 1..]}")
        == places.put(whole, place, :free("hole"))
      marks += 1
    }

    steps = lines.count(line => line.starts_with("->"))
    expect marks == steps + if ending is :failed(_, _) { 1 } else { 0 }
  })
}
