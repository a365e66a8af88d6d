// A program that uses the package. A decoder and an encoder pass frames through a ring of buffers,
// and a preview is sent once frame fifty has been encoded.
import eventcount { Options, Plan, at, at_round }

// The encoder takes `batch` frames at a time.
fn video_pipeline(frames: Size, buffers: Size, batch: Size) -> Plan {
  var plan = Plan()
  decoded = plan.add_counter("decoded")
  encoded = plan.add_counter("encoded")
  free_buffer = at_round(encoded, offset: -buffers)
  full_batch = at_round(decoded, scale: batch)

  plan.add_task("preview", [:wait_all([at(encoded, 50)])])
  plan.add_task("decoder", [:repeat(frames, [:wait_all([free_buffer]), :advance(decoded, 1)])])
  plan.add_task("encoder", [
    :repeat(frames.ceil_div(batch), [:wait_all([full_batch]), :advance(encoded, batch)]),
  ])
  plan
}

fn show(title: Str, plan: Plan) {
  report = plan.run(Options { steps_per_turn: 100 })
  Console.print("== {title} ==")
  if report.all_finished() {
    Console.print("The last of {report.schedule.size} events:")
    for line in report.schedule_text().lines().last_items(7) { Console.print("  {line}") }
  } else {
    Console.print(report.explanation())
  }
}

fn main() {
  show("50 frames", video_pipeline(frames: 50, buffers: 8, batch: 5))
  show(
    "A file that ends in the middle of a batch",
    video_pipeline(frames: 48, buffers: 8, batch: 5),
  )
  show("Fewer buffers than a batch needs", video_pipeline(frames: 50, buffers: 4, batch: 5))
}
