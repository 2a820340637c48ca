// The rules that every change to the stock has to follow, including any that's added later.
part of stock

pub Stock is saved_state.Stored {
  // This runs after every change, and nothing is saved if a rule is broken.
  fn rules(before: Stock, after: Stock, edit tx: saved_state.Tx) {
    kept_leaves_are_remembered =
      tx.keeps_rule("a leaf keeps its size and its flaws", leaves_are_remembered(before, after))
    proved require kept_leaves_are_remembered

    kept_leaves_have_logs =
      tx.keeps_rule("a leaf belongs to one recorded log", leaves_have_logs(before, after))
    proved require kept_leaves_have_logs

    kept_promises_stand = tx.keeps_rule(
      "a promise stands until its wall is amended or its cabin ends",
      promises_stand(before, after),
    )
    proved require kept_promises_stand

    kept_promises_have_cabins = tx.keeps_rule(
      "a leaf is promised only to a cabin that lists it",
      promises_have_cabins(before, after),
    )
    proved require kept_promises_have_cabins

    kept_promises_start_clear =
      tx.keeps_rule("a cut is clear when it's promised", promises_start_clear(before, after))
    proved require kept_promises_start_clear

    kept_cabins_are_whole = tx.keeps_rule(
      "a cabin is committed, amended, released or retired whole",
      cabins_are_whole(before, after),
    )
    proved require kept_cabins_are_whole

    kept_cut_walls_stay = tx.keeps_rule(
      "a cut wall stays as it is until its cabin is retired",
      cut_walls_stay(before, after),
    )
    proved require kept_cut_walls_stay

    kept_uncut_walls_keep_leaves = tx.keeps_rule(
      "a leaf of a wall that isn't cut is never removed",
      uncut_walls_keep_leaves(before, after),
    )
    proved require kept_uncut_walls_keep_leaves

    // Those rules only look at the rows that changed. This is what they add up to.
    if not tx.skips_proof {
      proved require if before.is_valid() { after.is_valid() }
    }
  }
}

// A leaf may be removed, though `promises_stand` keeps one that a cabin still has.
fn leaves_are_remembered(before: Stock, after: Stock) -> Bool {
  after.leaves.all_changes(before.leaves, (_, old_leaf, new_leaf) => {
    (some(was), some(leaf)) = (old_leaf, new_leaf) else return true
    leaf.length == was.length
      and leaf.width == was.width
      and was.flaws.all(flaw => leaf.flaws.has(flaw))
  })
}

// Otherwise a new log with an old one's name would take over its leaves, and a run could mix the
// two.
fn leaves_have_logs(before: Stock, after: Stock) -> Bool {
  arrive_in_logs = after.leaves.all_changes(before.leaves, (key, old_leaf, new_leaf) => {
    old_leaf is not none or new_leaf is none or after.logs.has(key.0)
  })

  logs_stay = after.logs.all_changes(before.logs, (log, old_log, new_log) => {
    old_log is none or old_log == new_log or after.leaves.count_under(log) == 0
  })

  arrive_in_logs and logs_stay
}

fn promises_stand(before: Stock, after: Stock) -> Bool {
  after.leaves.all_changes(before.leaves, (key, old_leaf, new_leaf) => {
    promise = old_leaf?.promise else return true
    if new_leaf?.promise == promise { return true }
    is_taken_over = new_leaf?.promise is some(next) and next.cabin != promise.cabin
    is_amended = before.cabins.read(promise.cabin, was => {
      was.runs.any(run => run.takes(key) and not after.has_run(promise.cabin, run))
    })

    not is_taken_over and (is_amended == true or not after.cabins.has(promise.cabin))
  })
}

fn Stock.has_run(self, name: Name, run: Run) -> Bool {
  @cabins.read(name, cabin => cabin.runs.has(run)) == true
}

fn promises_have_cabins(before: Stock, after: Stock) -> Bool {
  after.leaves.all_changes(before.leaves, (key, old_leaf, new_leaf) => {
    promise = new_leaf?.promise else return true
    old_leaf?.promise == promise
      or after.cabins.read(promise.cabin, cabin => cabin.takes(key)) == true
  })
}

fn promises_start_clear(before: Stock, after: Stock) -> Bool {
  after.leaves.all_changes(before.leaves, (_, old_leaf, new_leaf) => {
    leaf = new_leaf else return true
    promise = leaf.promise else return true
    old_leaf?.promise == promise or leaf.is_clear(promise.cut)
  })
}

fn cabins_are_whole(before: Stock, after: Stock) -> Bool {
  after.cabins.all_changes(before.cabins, (name, old_cabin, new_cabin) => {
    match (old_cabin, new_cabin) {
      (none, some(cabin)) => cabin.pieces().all(piece => after.is_promised(piece, name))
      (some(cabin), none) => {
        pieces = cabin.pieces()
        is_released = pieces.all(piece => after.is_free(piece.key))
        is_retired = pieces.all(piece => not after.leaves.has(piece.key))
        is_released or is_retired
      }
      (some(was), some(cabin)) => {
        added = cabin.without(was.runs).pieces()
        dropped = was.without(cabin.runs).pieces()
        added.all(piece => after.is_promised(piece, name) and not after.is_spoiled(piece.key))
          and dropped.all(piece => after.is_free(piece.key) or cabin.takes(piece.key))
      }
      (none, none) => true
    }
  })
}

fn cut_walls_stay(before: Stock, after: Stock) -> Bool {
  after.cabins.all_changes(before.cabins, (_, old_cabin, new_cabin) => {
    was = old_cabin else return true
    was.runs.all(
      run => not was.is_wall_cut(run) or match new_cabin {
        some(cabin) => cabin.runs.has(run) and cabin.is_wall_cut(run)
        none => run.numbers.all(number => not after.leaves.has((run.log, number)))
      }
    )
  })
}

fn uncut_walls_keep_leaves(before: Stock, after: Stock) -> Bool {
  after.leaves.all_changes(before.leaves, (key, old_leaf, new_leaf) => {
    promise = old_leaf?.promise else return true
    new_leaf is not none
      or before.cabins.read(promise.cabin, was => {
        was.runs.all(run => was.is_wall_cut(run) or not run.takes(key))
      }) == true
  })
}
