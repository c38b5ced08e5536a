// Where a note goes when its text is revised. matching.stet only proposes which parts are
// unchanged. This module trusts none of that, so a poor match can flag a note but can't change what
// it covers.
import ./lines { Compared }
import ./matching { Run }
import ./spans { Span }
import ./verse

// Two revisions, as lists of characters, and the runs that they have in common.
pub type Alignment {
  pub readonly before: List<Text>,
  pub readonly after: List<Text>,
  runs: List<Run>,
  // Which characters are part of a word. One can be very long, so it isn't read for each note.
  old_in_word: List<Bool>,
  new_in_word: List<Bool>,
}
  claim every run in @runs { is_unchanged(run, @before, @after) }
  claim are_in_order(@runs)
  claim are_word_parts(@old_in_word, @before) and are_word_parts(@new_in_word, @after)

spec fn are_word_parts(in_word: [Bool], characters: [Text]) -> Bool {
  in_word.size == characters.size
    and every at in 0..in_word.size { in_word[at] == verse.is_part_of_word(characters, at) }
}

spec fn is_unchanged(run: Run, before: [Text], after: [Text]) -> Bool {
  run.before + run.size <= before.size
    and run.after + run.size <= after.size
    and every i in 0..run.size { before[run.before + i] == after[run.after + i] }
}

spec fn are_in_order(runs: [Run]) -> Bool {
  every later in 0..runs.size {
    every earlier in 0..later {
      runs[earlier].before + runs[earlier].size <= runs[later].before
        and runs[earlier].after + runs[earlier].size <= runs[later].after
    }
  }
}

spec fn are_true(runs: [Run], before: [Text], after: [Text]) -> Bool {
  are_in_order(runs) and every run in runs { is_unchanged(run, before, after) }
}

// `compared` is the two revisions' lines, if the caller already has them.
pub fn Alignment.new(
  take before: List<Text>,
  take after: List<Text>,
  compared: read Compared? = none,
) -> Alignment {
  claim result.before == old before and result.after == old after

  // A revision that changes no character, as from NFC to NFD, keeps every span.
  claim if old before == old after {
    every span: Span {
      if span.end <= result.before.size { result.survives(span) }
    }
  }

  runs = true_runs(matching.unchanged_runs(before, after, compared), before, after)
  (old_in_word, new_in_word) = (word_parts(before), word_parts(after))
  Alignment { before, after, runs, old_in_word, new_in_word }
}

fn word_parts(characters: [Text]) -> List<Bool> {
  claim are_word_parts(result, characters)

  List.filled_by(characters.size, at => verse.is_part_of_word(characters, at))
}

// Leaves out any run that's out of order, or whose characters differ.
fn true_runs(proposed: [Run], before: [Text], after: [Text]) -> List<Run> {
  claim every run in result { is_unchanged(run, before, after) }
  claim are_in_order(result)
  claim if are_true(proposed, before, after) { result == proposed }

  var runs = List<Run>(), old_done = 0, new_done = 0
  for done, run in proposed {
    invariant if are_true(proposed, before, after) {
      runs == proposed[..done] and every later in done..proposed.size {
        old_done <= proposed[later].before and new_done <= proposed[later].after
      }
    }

    invariant every kept in runs {
      is_unchanged(kept, before, after)
        and kept.before + kept.size <= old_done
        and kept.after + kept.size <= new_done
    }

    (old_end, new_end) = (run.before + run.size, run.after + run.size)
    if run.before < old_done or old_end > before.size { continue }
    if run.after < new_done or new_end > after.size { continue }
    if before[run.before..old_end] != after[run.after..new_end] { continue }
    runs.push(run)
    old_done = old_end
    new_done = new_end
  }

  runs
}

// Returns the span's place in the new revision, or none if anything in it changed.
pub fn Alignment.carry(self, span: Span) -> Span? {
  claim if result is some(moved) { @is_same(span, moved) }
  claim if result is some(moved) { @takes(span, moved) }
  claim (result is not none) == @is_matched(span)

  run = try @runs.get(@runs.partition_point(run => run.before <= span.start) - 1)
  if span.start < run.before or span.end > run.before + run.size { return none }
  Span { start: span.start - run.before + run.after, end: span.end - run.before + run.after }
}

// Returns the part of a span from the first character that was left alone to the last, and its
// place in the new revision.
pub fn Alignment.remains_of(self, span: Span) -> (Span, Span)? {
  from = @runs.partition_point(run => run.before + run.size <= span.start)
  to = @runs.partition_point(run => run.before < span.end)
  if from >= to { return none }

  (first, last) = (@runs[from], @runs[to - 1])
  (start, end) = (max(span.start, first.before), min(span.end, last.before + last.size))
  moved = Span { start: start - first.before + first.after, end: end - last.before + last.after }
  (Span { start, end }, moved)
}

// Whether all of the span is in one of the parts that matching.stet found unchanged.
spec fn Alignment.is_matched(self, span: Span) -> Bool {
  any run in @runs {
    run.before <= span.start and span.end <= run.before + run.size
  }
}

pub spec fn Alignment.takes(self, span: Span, moved: Span) -> Bool {
  any run in @runs { moves(run, span, moved) }
}

spec fn moves(run: Run, span: Span, moved: Span) -> Bool {
  run.before <= span.start
    and span.end <= run.before + run.size
    and moved.start - run.after == span.start - run.before
    and moved.end - run.after == span.end - run.before
}

// Whether `moved` covers exactly the characters that `span` did.
pub spec fn Alignment.is_same(self, span: Span, moved: Span) -> Bool {
  span.end <= @before.size
    and moved.end <= @after.size
    and @before[span.start..span.end] == @after[moved.start..moved.end]
}

// So a revision never makes two notes overlap, swap places or land on the same refrain.
pub proof fn order_is_kept(alignment: Alignment, first: Span, second: Span) {
  require first.end <= second.start
  claim if alignment.carry(first) is some(a) and alignment.carry(second) is some(b) {
    a.end <= b.start
  }
}

// The same, for any two spans that were carried.
pub proof fn Alignment.keeps_apart(self) {
  claim every first: (Span, Span) {
    every second: (Span, Span) {
      if @takes(first.0, first.1) and @takes(second.0, second.1) and first.0.end <= second.0.start {
        first.1.end <= second.1.start
      }
    }
  }
}

// Whether taking an edge from `from` to `to` puts it inside a word, when it wasn't inside one.
pub fn Alignment.enters_word(self, from: Size, to: Size) -> Bool {
  is_inside_word(@new_in_word, to) and not is_inside_word(@old_in_word, from)
}

fn is_inside_word(in_word: [Bool], edge: Size) -> Bool {
  0 < edge < in_word.size and in_word[edge - 1] and in_word[edge]
}

pub fn Alignment.keeps_edges(self, span: Span, moved: Span) -> Bool {
  not @enters_word(span.start, moved.start) and not @enters_word(span.end, moved.end)
}

// Whether the span was matched, and neither of its edges enters a word.
pub spec fn Alignment.survives(self, span: Span) -> Bool {
  any moved: Span { @takes(span, moved) and @keeps_edges(span, moved) }
}

// A `stranded` note has its characters, but nothing to nest in.
pub type Fate = kept(Span) | stranded(Span) | changed

// If the note's layer nests in another, `containers` is what was kept of that one.
pub fn Alignment.fate(self, span: Span, containers: [Span]?) -> Fate {
  claim if result is :kept(moved) | :stranded(moved) {
    @is_same(span, moved) and @takes(span, moved) and @keeps_edges(span, moved)
  }

  claim if result is :kept(moved) and containers is some(outers) {
    any outer in outers { outer.start <= moved.start and moved.end <= outer.end }
  }

  // A note isn't flagged without cause.
  claim (result is :changed) == not @survives(span)
  claim if result is :stranded(moved) {
    containers is some(outers)
      and every outer in outers { moved.start < outer.start or outer.end < moved.end }
  }

  moved = @carry(span) else return :changed
  if not @keeps_edges(span, moved) { return :changed }
  if containers is some(outers) and not outers.any(outer => outer.contains(moved)) {
    return :stranded(moved)
  }

  :kept(moved)
}
