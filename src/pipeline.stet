// Converts an archive in rounds. In each one, other cores convert the next stretch of readings
// while this one writes out the last.
part proofs/pipeline

import parallel
import ./converter { Converter, Job, Output }
import ./marks { block_size }

// Writing is the slower side once three cores convert. Two shares for each even out their work.
const share_count = 6

// A round makes about this many bytes. Fewer would save memory, but waking the other cores would
// then take a good part of each round.
const round_bytes = 384 << 10

// Up to this many readings aren't worth sharing out, and that's how many the first round takes.
const few_readings = 2048

// An empty round would end the archive.
type RoundSize = Size where it > 0

type Worker { converter: Converter, output: Output }

pub type Pipeline {
  workers: List<Worker>,
  pub readonly previous: List<Output>,  // What the round before the latest one made, in order.
  value_size: Size,
  readings: Size = 0,
  round_readings: RoundSize = few_readings,
  has_ended: Bool = false,

  // The input of all the rounds so far, and of all but the latest.
  pub readonly taken: ProofOnly<List<u8>> = proof_only([]),
  pub readonly finished: ProofOnly<List<u8>> = proof_only([]),
  pub readonly job: ProofOnly<Job>,
}

pub fn Pipeline.new(converter: Converter) -> Pipeline {
  claim result.is_sound() and identical(result.job, converter.job())
  claim result.taken.is_empty() and result.finished.is_empty()

  Pipeline {
    workers: List.filled_by(share_count, _ => Worker { converter, output: roomy_output() }),
    previous: List.filled_by(share_count, _ => roomy_output()),
    value_size: converter.value_size(),
    job: proof_only(converter.job()),
  }
}

// Room that's never used takes no memory, but a list that has to grow leaves its old room behind.
fn roomy_output() -> Output {
  claim result.values.contents().is_empty() and result.losses.contents().is_empty()

  var output = Output {}
  output.values.reserve(2 * round_bytes / share_count)
  output.losses.reserve(2 * round_bytes / share_count)
  output
}

// How many bytes the next round should have. One that has fewer is the archive's end, and may stop
// partway through a reading, so nothing is wanted after it.
pub fn Pipeline.wanted(self) -> Size {
  if @has_ended { 0 } else { @round_readings * @value_size }
}

pub spec fn values_in(outputs: [Output]) -> [u8] {
  outputs.flat_map(output => output.values.contents())
}

pub spec fn losses_in(outputs: [Output]) -> [u8] {
  outputs.flat_map(output => output.losses.contents())
}

// Converts `input` while `write` gets the previous round's outputs. So the last round has to be an
// empty one.
pub fn Pipeline.run_round<E>(edit self, input: [u8], write: nonblocking fn(Output) fails E) {
  proved require @is_sound() and input.size <= @wanted()
  claim if succeeds { @is_sound() and identical(@job, old @job) }
  claim if succeeds { @taken == old @taken + input and @finished == old @taken }

  // Round after round, `previous` adds up to what converting the archive in one piece would give.
  claim if succeeds {
    @job.values(@finished, 0) == @job.values(old @finished, 0) + values_in(@previous)
      and @job.losses(@finished, 0) == @job.losses(old @finished, 0) + losses_in(@previous)
  }

  is_last = input.size < @wanted()
  swap_outputs(edit @workers, edit @previous)
  (previous, index, count) = (@previous[..], @readings, input.size.ceil_div(@value_size))
  edit workers = @workers
  is_few = count <= few_readings
  share = if is_few { count } else { count.ceil_div(share_count).round_up(block_size) }
  prove input.size <= share_count * share * @value_size
  if is_few {
    for output in previous { write(output) }
    convert_in_turn(edit workers, input, index, share)
  } else {
    _ = parallel.both_complete(
      () => {
        for output in previous { write(output) }
      },
      () => convert_at_once(edit workers, input, index, share),
    )
  }

  proof shares_add_up(@job, @workers, input, index, share)
  proof nothing_gives_nothing(@job, index)
  proof if not @has_ended { converter.outputs_join(@job, @taken, input, 0, index) }
  @finished = @taken
  @taken = proof_only(@taken + input)
  @has_ended = @has_ended or is_last
  @readings += count
  @round_readings = @next_round_readings(count)
}

inline fn swap_outputs(edit workers: [Worker], edit previous: [Output]) {
  proved require workers.size == previous.size
  claim identical(previous, outputs_of(old workers))
  claim every at, worker in workers { identical(worker.converter, (old workers)[at].converter) }

  for at, edit worker in workers { swap(edit worker.output, edit previous[at]) }
}

inline fn convert_in_turn(edit workers: [Worker], input: [u8], index: Size, share: Size) {
  claim every at, worker in workers {
    worker.has_share((old workers)[at].converter.job(), input, index, at * share, share)
  }

  for at in 0..workers.size {
    invariant every i in 0..at {
      workers[i].has_share((old workers)[i].converter.job(), input, index, i * share, share)
    }

    workers[at].convert(input, index, at * share, share)
  }
}

inline fn convert_at_once(edit workers: [Worker], input: [u8], index: Size, share: Size) {
  claim every at, worker in workers {
    worker.has_share((old workers)[at].converter.job(), input, index, at * share, share)
  }

  workers.parallel_each((at, edit worker) => {
    invariant every i in 0..at {
      workers[i].has_share((old workers)[i].converter.job(), input, index, i * share, share)
    }

    worker.convert(input, index, at * share, share)
  })
}

// Converts up to `count` of a round's readings, from the one at `start`.
fn Worker.convert(edit self, input: [u8], index: Size, start: Size, count: Size) {
  claim @has_share((old @converter).job(), input, index, start, count)

  size = @converter.value_size()
  share = input[min(start * size, input.size)..].first_items(count * size)
  @converter.convert(share, index + start, edit @output)
}

// A reading makes from 4 to about 200 bytes. The next ones probably make as many as the last did.
fn Pipeline.next_round_readings(self, count: Size) -> RoundSize {
  made = @workers.sum(worker => worker.output.values.size + worker.output.losses.size)
  if made == 0 { return @round_readings }
  max(round_bytes * count / made, few_readings).round_up(share_count * block_size)
}
