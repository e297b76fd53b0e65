// Applies a slice to items that arrive one at a time.

part of slices

// Give it each item with `push`, take what's ready with `next`, and get the rest from `finish`.
// Apart from the items that are ready, it never has more than the slice's `hold_back()`.
pub unique type Reader<T: Owned> {
  slice: Slice,
  // The current stage is the last one.
  stages: List<Stage>,
  settles_at: Length?,
  queues: Queues<T>,
}
  claim @stages.size > 0 and is_plan(@slice, @stages)
  claim is_in_stage(@slice, current(@stages), @queues) and is_up_to_date(current(@stages), @queues)
  claim if @slice.settles_at() returns settled { @settles_at == settled }
  claim if @settles_at is some(length) { @slice.is_settled_from(length) }
  claim if @slice.hold_back() returns :at_most(room) {
    every stage in @stages { stage.most_held() <= room }
  }

pub spec fn Reader.applied_slice(self) -> Slice { @slice }

// The items that it has been given.
pub spec fn Reader.input(self) -> [T] { items_of(@queues.input) }

// The items that `next` has returned.
pub spec fn Reader.handed_on(self) -> [T] { items_of(@queues.output[..@queues.taken()]) }

// How many items it has, whether they're held back or ready.
pub spec fn Reader.kept_count(self) -> Int { @queues.held.size + @queues.ready.size }

pub fn Reader.new(slice: Slice) -> Reader<T> {
  claim never panics except ["deep recursion"]
  claim result.slice == slice and result.input().size == 0 and result.handed_on().size == 0

  stages = slice.stages()
  queues = Queues<T>.new()
  Reader { slice, stages, settles_at: slice.settles_at(), queues }
}

// Takes the input's next item.
pub fn Reader.push(edit self, take item: T) {
  // Only counting more items than an Int can hold makes it panic.
  claim never panics except [too_many_items, "deep recursion"]
  claim @slice == old @slice and identical(@input(), (old self).input() + [old item])
  claim identical(@handed_on(), (old self).handed_on())

  spec before = @queues
  @queues.push(item, current(@stages).wants(@queues.pushed))
  proof push_loses_nothing(@slice, current(@stages), before, @queues)
  if @queues.pushed > current(@stages).until {
    ended = @stages.pop() else panic("a reader always has a stage")
    begin_stage(edit @queues, @slice, ended, current(@stages))
  }

  decide_old_items(edit @queues, @slice, current(@stages))
}

// Returns the selection's next item if it's ready, and otherwise none. An item that's already
// certain may still not be ready until more input comes, or until `finish`.
pub fn Reader.next(edit self) -> T? {
  claim @slice == old @slice and identical(@input(), (old self).input())
  claim identical(
    @handed_on(),
    if result is some(item) { (old self).handed_on() + [item] } else { (old self).handed_on() },
  )

  claim @handed_on().size <= @input().size

  // Once all that's ready has been taken, it has only what it's holding back.
  claim if result is none { @kept_count() == @held_count() }

  @queues.take_ready()
}

// Ends the input, and returns the part of the selection that `next` hasn't.
pub fn Reader.finish(take self) -> List<T> {
  claim never panics except ["deep recursion"]

  // One pass gives the whole selection.
  claim (old @slice).selects((old self).handed_on() + result, (old self).input())

  Reader { slice, stages, queues: unfinished, .. } = take self
  var queues = unfinished
  spec before = queues
  release_picked(edit queues, slice)
  proof selection_is_complete(slice, current(stages), before, queues)
  queues.into_ready()
}

// Whether more input would make no difference, so that the caller can stop reading.
pub fn Reader.has_enough(self) -> Bool {
  // A caller who stops here loses nothing, however long the input would have been.
  claim if result { @slice.is_settled_from(@input().size) }
  claim if @slice.settles_at() returns settled {
    result == (settled is some(length) and @input().size >= length)
  }

  @settles_at is some(length) and @queues.pushed >= length
}

// How many items it's holding back.
pub fn Reader.held_count(self) -> Size {
  claim result + @queues.ready.size == @kept_count()
  claim if @slice.hold_back() returns :at_most(room) { result <= room }

  proof held_items_fit(@slice, current(@stages), @queues)
  @queues.held.size
}

fn current(stages: [Stage]) -> read Stage { stages[stages.size - 1] }

fn begin_stage<T: Owned>(edit queues: Queues<T>, slice: Slice, ended: Stage, stage: Stage) {
  proved require is_sound(slice, ended), is_sound(slice, stage), comes_before(ended, stage)
  proved require queues.pushed == stage.from,
    loses_nothing(slice, queues),
    keeps_to(slice, ended, queues)
  claim is_in_stage(slice, stage, queues) and queues.continues(old queues)

  spec untrimmed = queues
  queues.keep_only(stage.wanted, ended.wanted)
  proof trimming_loses_nothing(slice, ended, stage, untrimmed, queues)
  if stage.is_steady {
    spec trimmed = queues
    release_picked(edit queues, slice)
    proof release_loses_nothing(slice, stage, trimmed, queues)
  }
}

// An item that has waited this long is decided. In a steady stage, all the wanted ones are picked.
fn decide_old_items<T: Owned>(edit queues: Queues<T>, slice: Slice, stage: Stage) {
  proved require is_sound(slice, stage), is_in_stage(slice, stage, queues)
  claim is_in_stage(slice, stage, queues) and is_up_to_date(stage, queues)
  claim queues.continues(old queues)

  while queues.oldest() is some(oldest) and queues.pushed - oldest > stage.lag {
    decreases queues.held.size
    invariant is_in_stage(slice, stage, queues) and queues.continues(old queues)

    spec before = queues
    queues.decide_oldest(is_picked: stage.is_steady)
    proof deciding_loses_nothing(slice, stage, before, queues, oldest)
  }
}

// Releases what would be picked if the input ended here, and drops the items in between.
fn release_picked<T: Owned>(edit queues: Queues<T>, slice: Slice) {
  proved require has_rest_of(slice, queues, queues.pushed),
    queues.released <= slice.count_at(queues.pushed)
  claim has_released_picked(slice, old queues, queues)

  picked = slice.resolve(queues.pushed)
  queues.release_all(picked, is_backward: slice.step.negative)
}
