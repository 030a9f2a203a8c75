// Converts an archive in rounds. In each one, other cores convert the next stretch of items
// while this one writes out the last.
part proofs/pipeline

import parallel
import ./any_converter { AnyConverter, AnyJob }
import ./converter { Output }
import ./marks { block_size }

// Writing is the slower side once three cores convert. Two shares for each even out their work.
const share_count = 6

// A round makes about this many bytes. Fewer would save memory, but waking the other cores would
// then take a good part of each round.
const round_bytes = 384 << 10

// Up to this many values aren't worth sharing out, and that's how many the first round takes.
const few_values = 2048

// A record that's mostly skipped makes little, so a round is also kept to about this much input.
const round_input = 1 << 20

// An empty round would end the archive.
type RoundSize = Size where it > 0

// The padding keeps neighbors out of each other's cache lines. Without it, the speed on several
// cores turns on the size of a converter, by as much as a quarter.
type Worker { converter: AnyConverter, output: Output, _padding: [u64; 16] = [0; 16] }

pub type Pipeline {
  workers: List<Worker>,
  pub readonly previous: List<Output>,  // What the round before the latest one made, in order.
  item_size: Size,
  items: Size = 0,
  few_items: RoundSize,
  grain: RoundSize,  // A share is a multiple of this many items, which make about a block.
  round_items: RoundSize,
  has_ended: Bool = false,

  // The input of all the rounds so far, and of all but the latest.
  pub readonly taken: ProofOnly<List<u8>> = proof_only([]),
  pub readonly finished: ProofOnly<List<u8>> = proof_only([]),
  pub readonly job: ProofOnly<AnyJob>,
}

pub fn Pipeline.new(converter: AnyConverter) -> Pipeline {
  claim result.is_sound() and identical(result.job, converter.job())
  claim result.taken.is_empty() and result.finished.is_empty()

  item_size = converter.item_size()
  few_items = max(min(few_values / converter.values_per_item(), round_input / item_size), 1)
  Pipeline {
    workers: List.filled_by(share_count, _ => Worker { converter, output: roomy_output() }),
    previous: List.filled_by(share_count, _ => roomy_output()),
    item_size,
    few_items,
    grain: few_items.ceil_div(few_values / block_size),
    round_items: few_items,
    job: proof_only(converter.job()),
  }
}

// Room that's never used takes no memory, but a list that has to grow leaves its old room behind.
fn roomy_output() -> Output {
  claim result.values.contents().is_empty() and result.losses.contents().is_empty()

  var output = Output {}
  output.values.reserve(2 * round_bytes / share_count)
  output.losses.reserve(2 * round_bytes / share_count)
  output
}

// How many bytes the next round should have. One that has fewer is the archive's end, and may stop
// partway through an item, so nothing is wanted after it.
pub fn Pipeline.wanted(self) -> Size {
  if @has_ended { 0 } else { @round_items * @item_size }
}

pub spec fn values_in(outputs: [Output]) -> [u8] {
  outputs.flat_map(output => output.values.contents())
}

pub spec fn losses_in(outputs: [Output]) -> [u8] {
  outputs.flat_map(output => output.losses.contents())
}

// Converts `input` while `write` gets the previous round's outputs. So the last round has to be an
// empty one.
pub fn Pipeline.run_round<E>(edit self, input: [u8], write: nonblocking fn(Output) fails E) {
  proved require @is_sound() and input.size <= @wanted()
  claim if succeeds { @is_sound() and identical(@job, old @job) }
  claim if succeeds { @taken == old @taken + input and @finished == old @taken }

  // Round after round, `previous` adds up to what converting the archive in one piece would give.
  claim if succeeds {
    @job.values(@finished, 0) == @job.values(old @finished, 0) + values_in(@previous)
      and @job.losses(@finished, 0) == @job.losses(old @finished, 0) + losses_in(@previous)
  }

  is_last = input.size < @wanted()
  swap_outputs(edit @workers, edit @previous)
  (previous, index, count) = (@previous[..], @items, input.size.ceil_div(@item_size))
  edit workers = @workers
  is_few = count <= @few_items
  share = if is_few { count } else { count.ceil_div(share_count).round_up(@grain) }
  prove input.size <= share_count * share * @item_size
  if is_few {
    for output in previous { write(output) }
    convert_in_turn(edit workers, input, index, share)
  } else {
    _ = parallel.both_complete(
      () => {
        for output in previous { write(output) }
      },
      () => convert_at_once(edit workers, input, index, share),
    )
  }

  proof shares_add_up(@job, @workers, input, index, share)
  proof nothing_gives_nothing(@job, index)
  proof if not @has_ended { any_converter.outputs_join(@job, @taken, input, 0, index) }
  @finished = @taken
  @taken = proof_only(@taken + input)
  @has_ended = @has_ended or is_last
  @items += count
  @round_items = @next_round_items(count)
}

inline fn swap_outputs(edit workers: [Worker], edit previous: [Output]) {
  proved require workers.size == previous.size
  claim identical(previous, outputs_of(old workers))
  claim every at, worker in workers { identical(worker.converter, (old workers)[at].converter) }

  for at, edit worker in workers { swap(edit worker.output, edit previous[at]) }
}

inline fn convert_in_turn(edit workers: [Worker], input: [u8], index: Size, share: Size) {
  claim every at, worker in workers {
    worker.has_share((old workers)[at].converter.job(), input, index, at * share, share)
  }

  for at in 0..workers.size {
    invariant every i in 0..at {
      workers[i].has_share((old workers)[i].converter.job(), input, index, i * share, share)
    }

    workers[at].convert(input, index, at * share, share)
  }
}

inline fn convert_at_once(edit workers: [Worker], input: [u8], index: Size, share: Size) {
  claim every at, worker in workers {
    worker.has_share((old workers)[at].converter.job(), input, index, at * share, share)
  }

  workers.parallel_each((at, edit worker) => {
    invariant every i in 0..at {
      workers[i].has_share((old workers)[i].converter.job(), input, index, i * share, share)
    }

    worker.convert(input, index, at * share, share)
  })
}

// Converts up to `count` of a round's items, from the one at `start`.
fn Worker.convert(edit self, input: [u8], index: Size, start: Size, count: Size) {
  claim @has_share((old @converter).job(), input, index, start, count)

  size = @converter.item_size()
  share = input[min(start * size, input.size)..].first_items(count * size)
  @converter.convert(share, index + start, edit @output)
}

// A value makes from 1 to about 200 bytes. The next items probably make as many as the last did.
fn Pipeline.next_round_items(self, count: Size) -> RoundSize {
  made = @workers.sum(worker => worker.output.values.size + worker.output.losses.size)
  if made == 0 { return @round_items }
  fitting = min(round_bytes * count / made, round_input / @item_size)
  max(fitting, @few_items).round_up(share_count * @grain)
}
