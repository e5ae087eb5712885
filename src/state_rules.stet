// The list of rules that every change has to pass.
part of state

pub State is saved_state.Stored {
  keeps_members = true
  keeps_jobs = true
  staff_role = Role.curator.rank()  // The lowest rank for an export that takes `Staff`.

  // This runs after every change, whichever mutation, job or sign-up made it. If a rule is broken,
  // nothing is saved. A rule that has a `proved require` is also proved for every mutation.
  fn rules(before: State, after: State, edit tx: saved_state.Tx) {
    // A new table won't compile until it's listed here, as a reminder to give it rules.
    State { names: _, quilts: _, patches: _, scores: _, notes: _, sketches: _ } = after

    kept_credits = tx.keeps_rule(
      "a name in a quilt stays, and only its owner changes it",
      rules.credited_names_stay(before, after, tx),
    )
    proved require kept_credits

    kept_namers = tx.keeps_rule(
      "only a curator can set someone else's name",
      rules.curators_name_others(before, after, tx),
    )
    proved require kept_namers

    kept_lines = tx.keeps_rule(
      "a name can't reorder the text beside it",
      rules.names_keep_to_themselves(before, after),
    )
    proved require kept_lines

    kept_letters =
      tx.keeps_rule("a name has a visible letter or digit", rules.names_are_readable(before, after))
    proved require kept_letters

    kept_identities = tx.keeps_rule(
      "nobody takes a name that another account has",
      rules.names_are_not_taken(before, after, tx),
    )
    proved require kept_identities

    kept_reserve = tx.keeps_rule(
      "nobody chooses the name of a former quilter",
      rules.cleared_name_is_reserved(before, after, tx),
    )
    proved require kept_reserve

    kept_door =
      tx.keeps_rule("nobody lets themselves in", rules.curators_add_people(before, after, tx))
    proved require kept_door

    // This one depends on what the library does to accounts, which a proof can't follow.
    tx.guard_rule(
      "a member keeps their name unless they change it",
      rules.names_follow_accounts(before, after, tx),
    )

    kept_starters =
      tx.keeps_rule("only a curator starts a quilt", rules.curators_start(before, after, tx))
    proved require kept_starters

    kept_starts = tx.keeps_rule(
      "a quilt starts now, in a time zone that exists",
      rules.starts_are_real(before, after, tx),
    )
    proved require kept_starts

    kept_plans = tx.keeps_rule("a quilt's terms never change", rules.terms_stay(before, after))
    proved require kept_plans

    kept_managers = tx.keeps_rule(
      "only its curator or an admin changes a quilt",
      rules.curators_manage(before, after, tx),
    )
    proved require kept_managers

    kept_gallery =
      tx.keeps_rule("a bound quilt never changes", rules.bound_quilts_stay(before, after))
    proved require kept_gallery

    kept_bindings = tx.keeps_rule(
      "a binding says who bound the quilt, and when",
      rules.bindings_are_signed(before, after, tx),
    )
    proved require kept_bindings

    kept_work =
      tx.keeps_rule("a quilt with a patch isn't discarded", rules.sewn_quilts_stay(before, after))
    proved require kept_work

    kept_patches =
      tx.keeps_rule("the first to sew into a space keeps it", rules.patches_stay(before, after))
    proved require kept_patches

    kept_signatures = tx.keeps_rule(
      "a patch has its quilter's name and today's date",
      rules.patches_are_signed(before, after, tx),
    )
    proved require kept_signatures

    // A proof doesn't know that a `User` has an id.
    tx.guard_rule("only someone who is signed in sews", rules.quilters_are_signed_in(before, after))

    kept_fit = tx.keeps_rule("a patch fits its quilt", rules.patches_fit(before, after))
    proved require kept_fit

    kept_allowances =
      tx.keeps_rule("nobody goes over their allowance", rules.within_allowance(before, after))
    proved require kept_allowances

    kept_numbers = tx.keeps_rule(
      "patches are numbered in the order of sewing",
      rules.patches_are_numbered(before, after),
    )
    proved require kept_numbers

    kept_notes =
      tx.keeps_rule("nobody tampers with a note", rules.notes_are_genuine(before, after, tx))
    proved require kept_notes

    kept_scores = tx.keeps_rule("a score never changes", rules.scores_stay(before, after))
    proved require kept_scores

    kept_earnings =
      tx.keeps_rule("only a newly finished pattern scores", rules.scores_are_earned(before, after))
    proved require kept_earnings

    kept_patterns = tx.keeps_rule("no pattern is missed", rules.no_pattern_is_missed(before, after))
    proved require kept_patterns

    kept_authors =
      tx.keeps_rule("nobody pins in another's name", rules.sketches_are_signed(before, after, tx))
    proved require kept_authors

    tx.guard_rule("only someone who is signed in pins", rules.authors_are_signed_in(before, after))

    kept_drawings = tx.keeps_rule(
      "a sketch is a whole, symmetric block that fits its quilt",
      rules.sketches_fit(before, after),
    )
    proved require kept_drawings

    kept_pairs = tx.keeps_rule(
      "nobody has over two sketches open in a quilt",
      rules.two_sketches_each(before, after),
    )
    proved require kept_pairs

    kept_sketches = tx.keeps_rule(
      "a sketch isn't edited, and one that has ended never changes",
      rules.sketches_stay(before, after),
    )
    proved require kept_sketches

    kept_endings = tx.keeps_rule(
      "only the patch that finishes or spoils a sketch ends it",
      rules.endings_are_true(before, after),
    )
    proved require kept_endings

    kept_pins = tx.keeps_rule(
      "only its author, its quilt's curator or an admin takes down a sketch",
      rules.authors_take_down(before, after, tx),
    )
    proved require kept_pins
  }

  // This runs after the rules. A new release also runs it on all the rows that it starts with.
  fn invariants(before: State, after: State, edit checks: saved_state.Checks) {
    kept_exhibits =
      checks.keeps_rule("a bound quilt has a patch", rules.bound_quilts_have_patches(before, after))
    proved require kept_exhibits

    kept_prospects = checks.keeps_rule(
      "a sketch starts out agreeing with the quilt and its sketches",
      rules.new_sketches_can_be_finished(before, after),
    )
    proved require kept_prospects

    kept_agreement = checks.keeps_rule(
      "a sketch doesn't stay open once it's finished or spoiled",
      rules.no_ending_is_missed(before, after),
    )
    proved require kept_agreement

    kept_frames = checks.keeps_rule(
      "only an open quilt has open sketches",
      rules.open_sketches_have_open_quilts(before, after),
    )
    proved require kept_frames

    // A start has no rows `before`. For its proof, this goes through all of the saved ones.
    is_sound = before.sketches.size() > 0 or rules.all_sketches_can_be_finished(after)
    checks.guard_rule("every open sketch can be finished", is_sound)
    proved require if before.is_valid() and is_sound and checks.have_passed() { after.is_valid() }
  }
}
