// The list of rules that every change has to pass. Each has a sentence, which the log gives if it's
// broken, and a check. To find a rule's check in rules.stet, or its tests in rules.tests, search
// for the check's name. All three files have the same headings, in the same order.
part of state

pub State is saved_state.Stored {
  keeps_members = true
  keeps_jobs = true
  staff_role = Role.curator.rank()  // The lowest rank for an export that takes `Staff`.

  // This runs after every change, whichever mutation, job or sign-up made it. If a rule is broken,
  // nothing is saved. A rule that has a `proved require` is also proved for every mutation.
  fn rules(before: State, after: State, edit tx: saved_state.Tx) {
    // A new table won't compile until it's listed here, as a reminder to give it rules.
    State { names: _, quilts: _, patches: _, scores: _, notes: _, sketches: _ } = after

    // ## Names

    credited_names_stay = tx.keeps_rule(
      "a name in a quilt stays, and only its owner changes it",
      rules.credited_names_stay(before, after, tx),
    )
    proved require credited_names_stay

    curators_name_others = tx.keeps_rule(
      "only a curator can set someone else's name",
      rules.curators_name_others(before, after, tx),
    )
    proved require curators_name_others

    names_have_no_direction_controls = tx.keeps_rule(
      "a name has no direction control",
      rules.names_have_no_direction_controls(before, after),
    )
    proved require names_have_no_direction_controls

    names_are_readable =
      tx.keeps_rule("a name has a visible letter or digit", rules.names_are_readable(before, after))
    proved require names_are_readable

    names_are_not_taken = tx.keeps_rule(
      "nobody takes a name that another account has",
      rules.names_are_not_taken(before, after, tx),
    )
    proved require names_are_not_taken

    cleared_name_is_reserved = tx.keeps_rule(
      "nobody chooses the name of a former quilter",
      rules.cleared_name_is_reserved(before, after, tx),
    )
    proved require cleared_name_is_reserved

    curators_add_people =
      tx.keeps_rule("nobody lets themselves in", rules.curators_add_people(before, after, tx))
    proved require curators_add_people

    // This one depends on what the library does to accounts, which a proof can't follow.
    tx.guard_rule(
      "a member keeps their name unless they change it",
      rules.names_follow_accounts(before, after, tx),
    )

    // ## Quilts

    curators_start =
      tx.keeps_rule("only a curator starts a quilt", rules.curators_start(before, after, tx))
    proved require curators_start

    starts_are_real = tx.keeps_rule(
      "a quilt starts now, in a time zone that exists",
      rules.starts_are_real(before, after, tx),
    )
    proved require starts_are_real

    terms_stay = tx.keeps_rule("a quilt's terms never change", rules.terms_stay(before, after))
    proved require terms_stay

    curators_manage = tx.keeps_rule(
      "only its curator or an admin changes a quilt",
      rules.curators_manage(before, after, tx),
    )
    proved require curators_manage

    bound_quilts_stay =
      tx.keeps_rule("a bound quilt never changes", rules.bound_quilts_stay(before, after))
    proved require bound_quilts_stay

    bindings_are_signed = tx.keeps_rule(
      "a binding says who bound the quilt, and when",
      rules.bindings_are_signed(before, after, tx),
    )
    proved require bindings_are_signed

    sewn_quilts_stay =
      tx.keeps_rule("a quilt with a patch isn't discarded", rules.sewn_quilts_stay(before, after))
    proved require sewn_quilts_stay

    // ## Patches

    patches_stay =
      tx.keeps_rule("the first to sew into a space keeps it", rules.patches_stay(before, after))
    proved require patches_stay

    patches_are_signed = tx.keeps_rule(
      "a patch has its quilter's name and today's date",
      rules.patches_are_signed(before, after, tx),
    )
    proved require patches_are_signed

    // A proof doesn't know that a `User` has an id.
    tx.guard_rule("only someone who is signed in sews", rules.quilters_are_signed_in(before, after))

    patches_fit = tx.keeps_rule("a patch fits its quilt", rules.patches_fit(before, after))
    proved require patches_fit

    within_allowance =
      tx.keeps_rule("nobody goes over their allowance", rules.within_allowance(before, after))
    proved require within_allowance

    patches_are_numbered = tx.keeps_rule(
      "patches are numbered in the order of sewing",
      rules.patches_are_numbered(before, after),
    )
    proved require patches_are_numbered

    // ## Notes

    notes_are_genuine =
      tx.keeps_rule("nobody tampers with a note", rules.notes_are_genuine(before, after, tx))
    proved require notes_are_genuine

    // ## Scores

    scores_stay = tx.keeps_rule("a score never changes", rules.scores_stay(before, after))
    proved require scores_stay

    scores_are_earned =
      tx.keeps_rule("only a newly finished pattern scores", rules.scores_are_earned(before, after))
    proved require scores_are_earned

    no_pattern_is_missed =
      tx.keeps_rule("no pattern is missed", rules.no_pattern_is_missed(before, after))
    proved require no_pattern_is_missed

    // ## Sketches

    sketches_are_signed =
      tx.keeps_rule("nobody pins in another's name", rules.sketches_are_signed(before, after, tx))
    proved require sketches_are_signed

    tx.guard_rule("only someone who is signed in pins", rules.authors_are_signed_in(before, after))

    sketches_fit = tx.keeps_rule(
      "a sketch is a whole, symmetric block that fits its quilt",
      rules.sketches_fit(before, after),
    )
    proved require sketches_fit

    two_sketches_each = tx.keeps_rule(
      "nobody has over two sketches open in a quilt",
      rules.two_sketches_each(before, after),
    )
    proved require two_sketches_each

    sketches_stay = tx.keeps_rule(
      "a sketch isn't edited, and one that has ended never changes",
      rules.sketches_stay(before, after),
    )
    proved require sketches_stay

    endings_are_true = tx.keeps_rule(
      "only the patch that finishes or spoils a sketch ends it",
      rules.endings_are_true(before, after),
    )
    proved require endings_are_true

    authors_take_down = tx.keeps_rule(
      "only its author, its quilt's curator or an admin takes down a sketch",
      rules.authors_take_down(before, after, tx),
    )
    proved require authors_take_down
  }

  // ## Invariants

  // This runs after the rules. A new release also runs it on all the rows that it starts with.
  fn invariants(before: State, after: State, edit checks: saved_state.Checks) {
    bound_quilts_have_patches =
      checks.keeps_rule("a bound quilt has a patch", rules.bound_quilts_have_patches(before, after))
    proved require bound_quilts_have_patches

    new_sketches_can_be_finished = checks.keeps_rule(
      "a sketch starts out agreeing with the quilt and its sketches",
      rules.new_sketches_can_be_finished(before, after),
    )
    proved require new_sketches_can_be_finished

    no_ending_is_missed = checks.keeps_rule(
      "a sketch doesn't stay open once it's finished or spoiled",
      rules.no_ending_is_missed(before, after),
    )
    proved require no_ending_is_missed

    open_sketches_have_open_quilts = checks.keeps_rule(
      "only an open quilt has open sketches",
      rules.open_sketches_have_open_quilts(before, after),
    )
    proved require open_sketches_have_open_quilts

    // A start has no rows `before`. For its proof, this goes through all of the saved ones.
    is_sound = before.sketches.size() > 0 or rules.all_sketches_can_be_finished(after)
    checks.guard_rule("every open sketch can be finished", is_sound)
    proved require if before.is_valid() and is_sound and checks.have_passed() { after.is_valid() }
  }
}
