// Why rounds and shares take each item once and in order.
part of pipeline

// The workers hold what's still to be written. This is true until a write fails.
pub spec fn Pipeline.is_sound(self) -> Bool {
  @workers.size == share_count
    and @previous.size == share_count
    and @item_size == @job.size()
    and (every worker in @workers { identical(worker.converter.job(), @job) })
    and (@has_ended or @taken.size == @items * @item_size)
    and @job.values(@taken, 0) == @job.values(@finished, 0) + values_in(outputs_of(@workers))
    and @job.losses(@taken, 0) == @job.losses(@finished, 0) + losses_in(outputs_of(@workers))
}

spec fn outputs_of(workers: [Worker]) -> [Output] { workers.map(worker => worker.output) }

spec fn bytes_before(input: [u8], size: Int, item: Int) -> Int { min(item * size, input.size) }

spec fn Worker.has_share(
  self,
  job: AnyJob,
  input: [u8],
  index: Int,
  start: Int,
  count: Int,
) -> Bool {
  opaque

  if start < 0 or count < 0 { return false }
  share =
    input[bytes_before(input, job.size(), start)..bytes_before(input, job.size(), start + count)]
  identical(@converter.job(), job)
    and @output.values.contents() == job.values(share, index + start)
    and @output.losses.contents() == job.losses(share, index + start)
}

// The workers' outputs are those of the input, as far as their shares reach.
proof fn shares_add_up(job: AnyJob, workers: [Worker], input: [u8], index: Int, share: Int) {
  require share >= 0,
    every at, worker in workers { worker.has_share(job, input, index, at * share, share) }
  decreases workers.size

  spec covered = input[..bytes_before(input, job.size(), workers.size * share)]
  claim values_in(outputs_of(workers)) == job.values(covered, index)
  claim losses_in(outputs_of(workers)) == job.losses(covered, index)
  claim every worker in workers { identical(worker.converter.job(), job) }

  if workers.size > 0 {
    last = workers.size - 1
    shares_add_up(job, workers[..last], input, index, share)
    unfold workers[last].has_share(job, input, index, last * share, share)
    front = input[..bytes_before(input, job.size(), last * share)]
    back = input[front.size..covered.size]
    prove identical(outputs_of(workers), outputs_of(workers[..last]) + [workers[last].output])
    nothing_gives_nothing(job, index + last * share)
    if not back.is_empty() {
      any_converter.outputs_join(job, front, back, index, last * share)
    }
  }
}

proof fn nothing_gives_nothing(job: AnyJob, index: Int) {
  claim job.values([], index) == [] and job.losses([], index) == []
}
