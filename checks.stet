// Checks an open journal against a mark, and stops it for as long as a check would still fail.

part of recalls

// Catches up, and then reads the whole folder again. It fails as opening it with `mark` would, or
// else if this journal can't catch up with the entries that `mark` stands for.
//
// Once it has failed with Damage, every split, commit and recording makes the same check first,
// until it passes.
pub fn Journal.check_mark(edit self, mark: Mark) fails Damage | io.Error uses files {
  claim succeeds
    == (replay_and_sync(mark: mark) returned _
      and Journal.refresh returned _
      and @book.has_had(mark))
  claim never uses files except [files.read, entry_files.make_durable]

  // Damage is remembered, and only a mark's own check can lift it.
  claim if fails Damage(_) { @failed_marks.has(mark) }
  claim if succeeds { not @failed_marks.has(mark) }
  claim every other: Mark {
    if other != mark or fails io.Error(_) {
      @failed_marks.has(other) == (old @failed_marks).has(other)
    }
  }

  @make_check(mark) catch Damage(damage) {
    @failed_marks.push_unique(mark)
    fail damage
  }

  @failed_marks.retain(failed => failed != mark)
}

// The check itself, which remembers nothing.
fn Journal.make_check(edit self, mark: Mark) fails Damage | io.Error {
  // The replay's failure comes first, since it finds the first entry at fault, which may be one
  // that this journal read before.
  refreshed = @try_refresh()
  _ = replay_and_sync(@folder, mark)
  match refreshed {
    :done => check_against(@book, mark)
    :damage(damage) => fail damage
    :io_error(error) => fail error
  }
}

type Refreshed = done | damage(Damage) | io_error(io.Error)

fn Journal.try_refresh(edit self) -> Refreshed {
  @refresh() catch failure {
    return match failure {
      Damage(damage) => :damage(damage)
      io.Error(error) => :io_error(error)
    }
  }

  :done
}

// Comes before every split, commit and recording. It repeats the checks that have failed, in the
// order that they did, and catches up.
fn Journal.get_ready(edit self) fails Damage | io.Error {
  claim if succeeds {
    have_passed(old @failed_marks) and Journal.refresh returned _
  }

  claim @remembers(old @failed_marks)

  for mark in copy @failed_marks { @check_mark(mark) }
  @refresh()
}

// Whether each of `marks` has passed a check during this call.
spec fn have_passed(marks: [Mark]) -> Bool {
  every mark in marks { Journal.check_mark(mark: mark) returned _ }
}

// Whether those of `marks` that haven't passed will stop the next call too.
spec fn Journal.remembers(self, marks: [Mark]) -> Bool {
  every mark in marks {
    @failed_marks.has(mark) or Journal.check_mark(mark: mark) returned _
  }
}
