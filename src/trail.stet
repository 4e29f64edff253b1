// A list of steps that's cheap to copy. A journey has hundreds of rival routes, which mostly branch
// off a few others near their ends, so they share their older steps.
import ./route { Step }

const chunk_size = 16

type Chunk = List<Step> where it.size == chunk_size

// The steps are those of the chunks and then the tail, without the first `removed` of them.
pub type Trail { chunks: List<Frozen<Chunk>> = [], tail: List<Step> = [], removed: Size = 0 }
  claim @removed <= @chunks.size * chunk_size

pub spec fn Trail.steps(self) -> [Step] {
  opaque

  claim result.size == @size()

  range_list(0, @size()).map(index => @step_at(index))
}

pub fn Trail.new() -> Trail {
  claim result.steps().is_empty()

  Trail {}
}

pub fn Trail.size(self) -> Int { @chunks.size * chunk_size + @tail.size - @removed }

fn Trail.step_at(self, index: Int) -> Step {
  require 0 <= index < @size()

  at = @removed + index
  in_chunks = @chunks.size * chunk_size
  if at < in_chunks {
    @chunks[at / chunk_size].value[at % chunk_size]
  } else {
    @tail[at - in_chunks]
  }
}

pub fn Trail.first_steps(self, count: Int) -> List<Step> {
  proved require 0 <= count <= @size()
  claim result == @steps()[..count]

  List.filled_by(count, index => @step_at(index))
}

// Returns how many steps this and another route have in common at their start.
pub fn Trail.shared_size(self, other: [Step]) -> Size {
  claim result <= @size() and result <= other.size and @steps()[..result] == other[..result]
  claim result == @size() or result == other.size or @steps()[result] != other[result]

  var size = 0
  while size < @size() and size < other.size and @step_at(size) == other[size] { size += 1 }
  size
}

pub fn Trail.followed_by(self, leg: [Step]) -> Trail {
  claim result.steps() == @steps() + leg

  steps = joined(@tail, leg)
  if steps.size < chunk_size {
    return Trail { chunks: @chunks, tail: steps, removed: @removed }
  }

  count = steps.size / chunk_size
  full =
    List.filled_by(count, i => Frozen.of<Chunk>(copy steps[i * chunk_size..(i + 1) * chunk_size]))
  Trail { chunks: joined(@chunks, full), tail: copy steps[count * chunk_size..], removed: @removed }
}

pub fn Trail.remove_first(edit self, count: Size) {
  proved require count <= @size()
  claim @steps() == (old self).steps()[count..]

  removed = @removed + count
  in_chunks = @chunks.size * chunk_size
  if removed < in_chunks {
    @chunks.remove_range(0, removed / chunk_size)
    @removed = removed % chunk_size
  } else {
    @chunks.clear()
    @tail.remove_range(0, removed - in_chunks)
    @removed = 0
  }
}

// Unlike `+`, this leaves no spare room. These lists are much of a journey's memory.
fn joined<T: Copy>(first: [T], second: [T]) -> List<T> {
  claim identical(result[..], first + second)

  var items = List<T>()
  items.reserve_exact(first.size + second.size)
  items.extend(first)
  items.extend(second)
  items
}
