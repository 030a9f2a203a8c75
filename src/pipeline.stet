// Converts an archive in rounds. In each one, other cores convert the next stretch of readings
// while this one writes out the last.
import parallel
import ./converter { Converter, Output }
import ./marks { block_size }

// Writing is the slower side once three cores convert. Two shares for each even out their work.
const share_count = 6

// A round makes about this many bytes. Fewer would save memory, but waking the other cores would
// then take a good part of each round.
const round_bytes = 384 << 10

// Up to this many readings aren't worth sharing out, and that's how many the first round takes.
const few_readings = 2048

type Worker { converter: Converter, output: Output }

pub type Pipeline {
  workers: List<Worker>,
  pub readonly previous: List<Output>,  // What the round before the latest one made, in order.
  value_size: Size,
  readings: Size = 0,
  round_readings: Size = few_readings,
}

pub fn Pipeline.new(converter: Converter) -> Pipeline {
  Pipeline {
    workers: List.filled_by(share_count, _ => Worker { converter, output: roomy_output() }),
    previous: List.filled_by(share_count, _ => roomy_output()),
    value_size: converter.value_size(),
  }
}

// Room that's never used takes no memory, but a list that has to grow leaves its old room behind.
fn roomy_output() -> Output {
  var output = Output {}
  output.values.reserve(2 * round_bytes / share_count)
  output.losses.reserve(2 * round_bytes / share_count)
  output
}

// How many bytes the next round should have. Only the archive's end may leave it with fewer.
pub fn Pipeline.wanted(self) -> Size { @round_readings * @value_size }

// Converts `input` while `write` gets the previous round's outputs. So the last round has to be an
// empty one.
pub fn Pipeline.run_round<E>(edit self, input: [u8], write: nonblocking fn(Output) fails E) {
  for at, edit worker in @workers { swap(edit worker.output, edit @previous[at]) }
  (previous, index, count) = (@previous[..], @readings, input.size.ceil_div(@value_size))
  edit workers = @workers
  if count <= few_readings {
    for output in previous { write(output) }
    for at, edit worker in workers { worker.convert(input, index, at * count, count) }
  } else {
    share = count.ceil_div(share_count).round_up(block_size)
    _ = parallel.both_complete(
      () => {
        for output in previous { write(output) }
      },
      () => workers.parallel_each(
        (at, edit worker) => worker.convert(input, index, at * share, share)
      ),
    )
  }

  @readings += count
  @plan_next_round(count)
}

// Converts up to `count` of a round's readings, from the one at `start`.
fn Worker.convert(edit self, input: [u8], index: Size, start: Size, count: Size) {
  size = @converter.value_size()
  share = input[min(start * size, input.size)..].first_items(count * size)
  @converter.convert(share, index + start, edit @output)
}

// A reading makes from 4 to about 200 bytes. The next ones probably make as many as the last did.
fn Pipeline.plan_next_round(edit self, count: Size) {
  made = @workers.sum(worker => worker.output.values.size + worker.output.losses.size)
  if made == 0 { return }
  @round_readings = max(round_bytes * count / made, few_readings).round_up(share_count * block_size)
}
