// Checks what must hold of every stream, from the outside and with no model of a run.
import eventcount { Options, Report, Step, TaskId, batches }
import ./helpers { doomed, door, made, usual_plan }

type Few = Int where 0 <= it <= 4

// How a source's script ends. Unless it releases first, a failure breaks the stream.
type Ending = finishes | releases | fails_early | releases_and_fails | fails_and_releases

data Source { times: Few, amount: Few, ending: Ending }

// Workers that share a stream, or each read it alone. Some take longer over a batch than others.
data Crew { delays: [Few; 3], size: Few, is_shared: Bool }

fn Source.script(self) -> List<Step> {
  var script: List<Step> = [:repeat(@times, [:advance(made, @amount)])]
  if @ending is :releases | :releases_and_fails { script.push(:release(made)) }
  if @ending is :fails_early | :releases_and_fails { script.push(doomed()) }
  if @ending is :fails_and_releases { script.push(:block([doomed()], [:release(made)])) }
  script
}

// Each worker forwards to a counter of its own. Returns the run, and the workers.
fn Crew.run(self, sources: [Source], steps_per_turn: Int) -> (Report, List<TaskId>) {
  var plan = usual_plan()
  input = batches(made, 1 + @size, shared_by: if @is_shared { door } else { none })
  workers = @delays.map(delay => {
    output = plan.add_counter("output")
    plan.add_task("worker", [:stream(input, [:repeat(delay, [:wait_all([])]), :forward(output)])])
  })

  for source in sources { plan.add_task("source", source.script()) }
  (plan.run(Options { steps_per_turn }), workers)
}

// The items that a worker forwarded, by their numbers in the stream.
fn Crew.items_of(self, worker: TaskId, run: Report) -> List<Int> {
  var items = List<Int>(), next_item = 1
  for event in run.schedule.filter(each => each.task == worker) {
    if event.action is :took_ticket(_, ticket) { next_item = ticket * (1 + @size) + 1 }
    :advanced(_, total) = event.action else continue
    expect total > items.size
    while items.size < total {
      items.push(next_item)
      next_item += 1
    }
  }

  items
}

test "each item is in one batch, and a broken stream never passes for a clean one" (
  sources: [Source; 2],
  crew: Crew,
  turn: Few,
) {
  (run, workers) = crew.run(sources, steps_per_turn: 1 + turn)
  total = sources.sum(source => source.times * source.amount)
  is_broken = sources.any(source => source.ending is :fails_early | :fails_and_releases)
  for worker in workers {
    ends = run.schedule.count(event => event.task == worker and event.action is :reached_end(_, _))
    expect (run.outcomes[worker], ends) == if is_broken { (:failed, 0) } else { (:finished, 1) }
  }

  handled = if is_broken { total - total % (1 + crew.size) } else { total }
  for team in workers.chunks(if crew.is_shared { workers.size } else { 1 }) {
    expect team.flat_map(worker => crew.items_of(worker, run)).sorted()
      == List.filled_by(handled, i => i + 1)
  }
}
