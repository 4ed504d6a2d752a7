// Draws in the order that they were made. Every draw of a large call passes through here, and a
// Deque would take three times their memory.

pub type Queue { draws: List<F64>, taken: Size = 0 } where taken <= draws.size

pub fn Queue.new() -> Queue { Queue { draws: [] } }

pub spec fn Queue.items(self) -> [F64] { @draws[@taken..] }

pub fn Queue.size(self) -> Size { @draws.size - @taken }

pub fn Queue.push(edit self, x: F64) {
  claim identical(@items(), old @items() + [x])

  @draws.push(x)
}

pub fn Queue.take_oldest(edit self, count: Size) -> List<F64> {
  proved require count <= @size()
  claim result.size == count and identical(result + @items(), old @items())

  if count == @draws.size { return replace(edit @draws, []) }
  oldest = copy @draws[@taken..@taken + count]
  @drop_oldest(count)
  oldest
}

// Use this in place of `take_oldest(1)[0]`, which a project that adds the package would reject.
pub fn Queue.take_one(edit self) -> F64? {
  claim match result {
    some(x) => identical([x] + @items(), old @items())
    none => @size() == 0 and identical(self, old self)
  }

  oldest = try @draws.get(@taken)
  @drop_oldest(1)
  oldest
}

fn Queue.drop_oldest(edit self, count: Size) {
  proved require count <= @size()

  @taken += count

  // The rest are only moved once half have gone, so that taking one at a time stays cheap.
  if @taken >= @size() { self = Queue { draws: copy @draws[@taken..] } }
}
