// Puts blocks into a script that was drawn without them.
import eventcount { Step }
import random { Rng }

// A block, to stand in place of `script[start..end]`.
pub data Enclosure { start: Int, end: Int, block: Step }

// Puts some runs of steps in blocks, at any depth. The script and each loop's body get up to `most`
// of them. `enclose` draws each one, given the steps and whether they're in a loop.
pub fn with_blocks(
  edit rng: Rng,
  steps: [Step],
  most: Int,
  enclose: fn(edit Rng, [Step], Bool) -> Enclosure,
  is_in_loop: Bool = false,
) -> List<Step> {
  var script = steps.map(step => match step {
    :repeat(times, body) => Step.repeat(times, with_blocks(edit rng, body, most, enclose, true))
    :stream(batches, body) => Step.stream(batches, with_blocks(edit rng, body, most, enclose, true))
    else => step
  })

  for _ in 0..rng.below(most + 1) {
    enclosure = enclose(edit rng, script, is_in_loop)
    script.remove_range(enclosure.start, enclosure.end)
    script.insert(enclosure.start, enclosure.block)
  }

  script
}
