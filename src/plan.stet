// The shape of a conveyor, and which stage owns which rows.

pub type Count = Size where it >= 1

// Stet runs at most 256 threads, and one of those is the caller's.
pub type StageCount = Int where 1 <= it <= 255

// Only `field_count` affects the results. The rest are about speed and memory.
pub data Plan {
  field_count: Count,
  max_stages: StageCount,    // There are fewer if there aren't this many fields.
  batch_size: Count = 2048,  // The most readings that are handed from thread to thread at once.
}

pub fn Plan.stage_count(self) -> StageCount { min(@max_stages, @field_count) }

// How many batches there are in all. Each stage and each end has one to work on, and two more are
// on their way.
pub fn Plan.tray_count(self) -> Count { @stage_count() + 4 }

// A batch of about this many numbers pays for its handoffs, and a larger one only costs memory.
const batch_numbers = 28_000
const first_batches = 16
const batch_step = 64

// How many readings to put in the next batch, once `sent` have gone down the chain.
pub fn Plan.batch_capacity(self, sent: Int) -> Count {
  claim result <= @batch_size

  // The first few trips are small, which saves a short run from setting up memory that it won't
  // use.
  if sent / 2 < @field_count + @tray_count() * first_batches {
    return min(@batch_size, first_batches)
  }

  // A reading also has an id, a measurement and a product of cosines.
  fitting = batch_numbers / (@field_count + 3) / batch_step * batch_step
  min(@batch_size, max(fitting, batch_step))
}

// Returns the first row of each stage, and then the number of rows. The chain is only as fast as
// its slowest stage, so the early stages, whose rows are longer, get fewer.
pub fn Plan.row_bounds(self) -> List<Size> {
  // Every row has one owner, and every stage has a row.
  claim result.size == @stage_count() + 1
  claim result[0] == 0 and result[@stage_count()] == @field_count
  claim every stage in 0..@stage_count() { result[stage] < result[stage + 1] }
  claim every bound in result { bound <= @field_count }

  var bounds: List<Size> = [0], rows_left: Size = @field_count
  for stages_left in reverse 2..@stage_count() + 1 {
    rows_left -= fair_share(rows_left, stages_left)
    bounds.push(@field_count - rows_left)
  }

  bounds.push(@field_count)
  bounds
}

// How many of the last `rows` rows the first of the last `stages` stages should take.
fn fair_share(rows: Size, stages: Count) -> Size {
  require stages <= rows

  claim 1 <= result <= rows - (stages - 1)

  target = cost_of_last(rows) / F64(stages)
  var taken = 1
  while taken < rows - (stages - 1) {
    // One more row is taken if that comes closer to the target.
    halfway = (cost_of_last(rows - taken) + cost_of_last(rows - taken - 1)) / 2.0
    if cost_of_last(rows) - halfway >= target { break }
    taken += 1
  }

  taken
}

// Finding a row's rotation takes about as long as applying it to this many entries.
const rotation_cost = 20.0

fn cost_of_last(rows: Size) -> F64 { F64(rows) * (rotation_cost + (F64(rows) + 1.0) / 2.0) }
