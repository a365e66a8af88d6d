// Laws about several calls. This file is only here for its proofs, and users can't import it.
import ./kernel { CounterId, Count, Kernel, Mode, SequencerId, TaskId, Threshold }

// Every call that can change a kernel.
pub type Call =
  | add_task
  | add_counter(List<TaskId>)
  | add_producer(TaskId, CounterId)
  | add_sequencer
  | take_ticket(SequencerId)
  | wait(TaskId, Mode, List<Threshold>)
  | advance(TaskId, CounterId, Count)
  | release(TaskId, CounterId)
  | exit(TaskId)

// Whatever happens between them, a sequencer's tickets are consecutive, and no two are the same.
pub fn tickets_during(edit kernel: Kernel, sequencer: SequencerId, calls: [Call]) -> List<Int> {
  claim result.size == calls.count(call => call == :take_ticket(sequencer))
  claim every i, ticket in result { ticket == (old kernel).tickets_taken(sequencer) + i }
  claim every i, ticket in result { not result[..i].has(ticket) }

  first = kernel.tickets_taken(sequencer)
  var tickets = List<Int>()
  for call in calls {
    invariant kernel.tickets_taken(sequencer) == first + tickets.size

    match call {
      :take_ticket(source) => {
        ticket = kernel.take_ticket(source)
        if source == sequencer { tickets.push(ticket) }
      }
      :add_task => _ = kernel.add_task()
      :add_counter(producers) => _ = kernel.add_counter(producers)
      :add_producer(task, counter) => kernel.add_producer(task, counter) catch _ { continue }
      :add_sequencer => _ = kernel.add_sequencer()
      :wait(task, mode, thresholds) => _ = kernel.wait(task, mode, thresholds) catch _ { continue }
      :advance(task, counter, amount) => _ = kernel.advance(task, counter, amount) catch _ {
        continue
      }
      :release(task, counter) => _ = kernel.release(task, counter) catch _ { continue }
      :exit(task) => _ = kernel.exit(task) catch _ { continue }
    }
  }

  tickets
}
