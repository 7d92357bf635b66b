// The package's main promises, about a whole group. This file is only here for its proofs.
//
// Each holds of any History (proofs/history.stet): any number of real trackers, making any calls,
// with messages that are lost, repeated or late. A History has no false report, and no replica that
// goes back to an old save. The numbers are positions of its events, each a replica's state.

import ./demo/leaving { can_leave }
import ./proofs/history { History }
import ./stability { Member, Report, Stamp }

// Every member that a replica counts as current really has each operation that's safe there.
pub proof fn members_have_what_is_safe(history: History, here: Int, there: Int, stamp: Stamp) {
  require history.has(here) and history.has(there) and history.is_current(there)
  require history.state(here).is_safe(stamp)
  require history.state(here).knows_of(history.who(there))
  require not history.state(here).is_evicted(history.who(there))
  claim history.state(there).seen(stamp.author) >= stamp.counter

  history.knows_by_then(here, there, :seen(stamp))
}

// The same, in the terms of `members` and `safe_point`.
pub proof fn members_have_reached_the_safe_point(
  history: History,
  here: Int,
  there: Int,
  author: Member,
) {
  require history.has(here) and history.has(there) and history.is_current(there)
  require history.state(here).members().has(history.who(there))

  spec counter = history.state(here).safe_point().get(author) else 0
  claim history.state(there).seen(author) >= counter

  if counter > 0 {
    members_have_what_is_safe(history, here, there, Stamp { author, counter })
  }
}

// A newcomer that the replica only hears of later has had each of them from its start.
pub proof fn newcomers_have_what_is_safe(
  history: History,
  here: Int,
  later: Int,
  there: Int,
  stamp: Stamp,
) {
  require history.has(here) and history.has(later) and history.has(there)
  require history.state(here).is_safe(stamp) and history.who(later) == history.who(here)
  require not history.state(here).knows_of(history.who(there))
  require history.state(later).knows_of(history.who(there))
  claim history.state(there).seen(stamp.author) >= stamp.counter

  history.stranger_knows(here, later, there, :seen(stamp))
}

// Once an operation is safe, no concurrent one arrives. If an author had made an operation by some
// event, and it gets here only later, then the author had the safe one by that event. The author
// may be evicted, a leaver or a newcomer.
pub proof fn nothing_concurrent_arrives(
  history: History,
  here: Int,
  later: Int,
  made: Int,
  stamp: Stamp,
) {
  require history.has(here) and history.has(later) and history.has(made)
  require history.state(here).is_safe(stamp) and history.who(later) == history.who(here)

  spec author = history.who(made)

  require history.state(here).seen(author)
    < history.state(made).seen(author)
    <= history.state(later).seen(author)

  claim history.state(made).seen(stamp.author) >= stamp.counter

  history.never_forgets(min(here, later), max(here, later))
  if history.state(later).has_left(author) { history.nothing_follows_leaving(later, made) }
  if history.state(here).knows_of(author) {
    history.knows_by_then(here, made, :seen(stamp))
  } else {
    history.stranger_knows(here, later, made, :seen(stamp))
  }
}

// A replica never credits a member with an operation that the member lacks.
pub proof fn seen_by_is_true(history: History, here: Int, there: Int, stamp: Stamp) {
  require history.has(here) and history.has(there) and history.is_current(there)
  require history.state(here).seen_by(history.who(there), stamp.author) is some(count)
    and count >= stamp.counter
  claim history.state(there).seen(stamp.author) >= stamp.counter

  reader = history.who(there)
  history.word_holds_now(here, there, :seen(stamp), history.state(here).heard_seen(reader, reader))
}

// If README.md's check lets a member leave, its heir really has every operation that it has.
pub proof fn heirs_have_everything(history: History, here: Int, there: Int, stamp: Stamp) {
  require history.has(here) and history.has(there) and history.is_current(there)
  require can_leave(history.state(here), history.who(there))
  require history.state(here).seen(stamp.author) >= stamp.counter
  claim history.who(there) != history.who(here)
  claim history.state(there).seen(stamp.author) >= stamp.counter

  seen_by_is_true(history, here, there, stamp)
}

// However late a report is, its sender isn't evicted for having gone back to an old save.
pub proof fn late_reports_show_no_restore(history: History, here: Int, there: Int, report: Report) {
  require history.has(here) and history.has(there) and report.is_from(history.state(there))
  require history.state(here).listens_to(history.who(there))
  claim not report.shows_restore_to(history.state(here))

  if report.shows_restore_to(history.state(here)) {
    prove every stamp: Stamp {
      if history.state(here).is_safe(stamp) {
        history.state(there).seen(stamp.author) >= stamp.counter
      }
    } by {
      history.knows_by_then(here, there, :seen(stamp))
    }
  }
}

// A newcomer's report, however late, is treated as a member's while the latest of its sponsors that
// the replica knows is current. It isn't refused as unknown, or taken for a forgotten admission.
pub proof fn newcomers_are_heeded(history: History, here: Int, there: Int, report: Report) {
  require history.has(here) and history.has(there) and history.is_current(here)
  require report.is_from(history.state(there))
    and report.lineage() == history.state(there).lineage()
  require not history.state(here).knows_of(history.who(there))
  require history.state(here).trusts(report.lineage())
  claim history.state(here).heeds(report) and not report.is_from_outsider_to(history.state(here))
  claim not history.state(here).has_forgotten_admission_in(report)

  prove every stamp: Stamp {
    if history.state(here).is_safe(stamp) {
      history.state(there).seen(stamp.author) >= stamp.counter
    }
  } by {
    history.descendant_knows(here, there, :seen(stamp))
  }

  prove every nearest, sponsor in report.lineage() {
    if history.state(here).goes_by(report.lineage(), nearest) { sponsor != history.who(here) }
  } by {
    history.remembers_admissions(here, there, nearest)
  }
}

// Nobody is voted out unless more than half of the members who are left at the counting replica
// really voted against it. `count_votes` claims to evict only those who are outvoted, with `gone`
// as those whom it has evicted so far.
pub proof fn majorities_are_real(history: History, here: Int, target: Member, gone: [Member]) {
  require history.has(here) and history.state(here).is_outvoted(target, gone)

  spec left = history.state(here).members().filter(member => not gone.has(member))
  claim 2 * left.count(voter => history.has_voted_against(voter, target, here)) > left.size

  history.state(here).outvoted_by_members(target, gone)
  prove every voter: Member {
    if history.state(here).is_against(voter, target) {
      history.has_voted_against(voter, target, here)
    }
  } by {
    history.voter_is_real(voter, target, here)
  }
}

// A member is taken to have left only if it really evicted itself.
pub proof fn leavers_are_real(history: History, here: Int, member: Member) {
  require history.has(here) and history.state(here).has_left(member)
  claim history.has_evicted_itself(member)

  history.leaver_is_real(here, member)
}

// A leaver counts itself as evicted, and whoever has the news never lists it or listens to it
// again. So it gets back in only through `admit`, which makes another Member from a fresh copy.
pub proof fn leavers_stay_out(history: History, here: Int, later: Int, there: Int) {
  require history.has(here) and history.has(later) and history.has(there)
  require here <= later and history.who(later) == history.who(here) and history.is_current(there)

  spec leaver = history.who(there)

  require history.state(here).has_left(leaver)

  claim history.state(there).is_evicted(leaver)
  claim history.state(later).refuses_all_from(leaver)
    and not history.state(later).members().has(leaver)

  history.nothing_follows_leaving(here, there)
  history.stays_evicted(here, later, leaver)
}
