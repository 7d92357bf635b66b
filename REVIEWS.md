# Reviews

## 2027-01-08, of commit 343699f
One bug, which delays a release. Among replicas that keep their latest save, I found no early or
repeated release, and no panic.

### What I tried
- 131,000 random histories against tests/world.tests, with one to seven founders, odd names, and
  more admissions, evictions and leavers than the tests have, mixed with votes and reloads.
- A save and a report, as JSON and as bytes, cut short at every length, and damaged a million times.
  No cut one reads. The 86,000 damaged ones that do were used and saved again without a panic.
- README.md's example and timeout, from another project. Up to 1,000 members, a million items and
  3,000 past members. The timeout takes 10 s with 100 members and a million overdue operations.
- The gaps below, and reports passed to and from the version before leaving (d7fc7c0).

### Bug
**1. A leaver who left nothing behind holds an item up, if the news comes from a member who has
already released.** The founders are Ann, Bob, Cy and Dee. Cy and Dee never make or receive an
operation.
1. Ann makes milk, and Bob receives it. Both hold it. She absorbs his report, and he hers.
2. Bob evicts Dee, and Ann absorbs his report.
3. Cy leaves, and Bob absorbs her last report.
4. Ann, who hasn't heard, evicts Cy. Bob absorbs Ann's report.
5. Bob releases, and then stamps an operation, which Ann doesn't receive.
6. Ann absorbs Bob's report, and releases.

Her release should give milk, with no holdouts. By the ticket on leaving, a replica with the news
waits neither for the leaver nor for the others to hear. NOTES.md says that the news counts even
where the member was already evicted, and that a leaver keeps an evicted member waited for only if
it had an operation of that member's that isn't here.

It gives nothing, and names Bob as `:operations_missing` until his unrelated operation arrives. If
he's away for a month, the marker stays for a month. Without Bob's release in step 5, or in a group
without Dee, it gives milk.

### Gaps for the owner to decide
README.md or NOTES.md names each of these, at least in part. I saw them all. The worst is first.
1. **Leaving from an old save stalls the healthy members.** Cy saves, makes an operation that only
   Bob receives, goes back to the save, and at once leaves, as she might in order to rejoin. Ann
   accepts her last report, even after Bob's report has shown that operation. Ann then refuses that
   operation and every whole state of Bob's with `:evicted(cy)`, and doesn't release an item that
   they go on to share. She names Bob as `:operations_missing`, which no fetch can mend. The version
   before leaving catches up and releases. README.md's steps for leaving give no warning of this.
2. **A member can follow the steps for leaving, and still lose its operations.**
   - Bob sends Ann an operation, leaves, and sends his report, which arrives first. Ann refuses the
     operation, and his whole state too. The steps don't say to wait until it has been received.
   - Dee leaves, and Cy takes her last state, with an operation. Cy hands Ann just her own
     operations, and leaves too. Ann names Bob as `:unaware_of_eviction`, and once he has heard,
     Dee's operation is lost. "All of your operations" has to include other authors'.
3. **A member is named for being unaware of a leaving,** which is NOTES.md's open question. It
   happens after a proper handover too: Cy gives her operation to Bob and her last report to Ann,
   and Ann's milk waits, with Bob named as `:unaware_of_eviction`.
4. **An old save can lose an operation without warning.** Ann receives Bob's first operation. He
   goes back to before it, and makes another. They accept each other's reports, and she takes the new
   operation for a `:duplicate`.
5. **Evicting a replaced device can shut out its successor.** Ann admits Cy. Bob, who hasn't heard,
   evicts Ann and releases. He refuses Cy's state, and his report tells her to rejoin, which loses
   her operations.
6. **A group can split, or be taken over by one member.** Two who evict each other refuse each other
   for good. Ann and Cy each vote the other out with Bob's help, if Ann counts a vote of his that has
   lapsed elsewhere. Ann, cut off from Bob and Cy, admits two newcomers and votes them both out.
7. **The version before leaving can't read today's reports as bytes,** even if nobody leaves.
8. **One absent member makes leavers costly.** While Bob is away, Ann admits 2,000 guests in turn,
   and each makes an operation, hands it over and leaves. That takes 49 s (4 s for 1,000), and a
   report of this group of two is then 4 MB. With Bob in step, it's 0.6 s and 59 KB.

## 2027-01-08, a second review, of commit 6661073
I found no new bug. The code hasn't changed since the review above, so its bug and gaps stand.

### What I tried
- 180,000 random histories of a replicated list that really forgets its markers and its log, with
  admissions, evictions, leavers and votes. Half send operations, and half merge whole states as
  README.md says. No deleted entry came back, and no release was early or repeated. Everything came
  out once all had synced.
- Half of those mixed today's version with four earlier ones, back to 5f388c5. They passed reports
  as JSON, and upgraded their saves midway, as JSON or bytes.
- Nearly 20,000 histories without leavers, on this version and on d7fc7c0. The releases, holdouts
  and members are the same.
- README.md's timeout in 3,000 groups that sync in random pairs, with lost devices, leavers and
  newcomers. No live member was voted out, and everything was released.
- Optional, empty, float, byte and `unique` items. `stet release`, of the package and of a program
  that uses it.
- A million items and 1,000 members, half evicted, with the rest each knowing of different
  evictions. `holdouts()` takes 0.4 s, and the 21 MB save reads back in 0.3 s.

### More gaps for the owner to decide
I saw them all. None breaks a stated rule. The worst is first.
1. **If members keep going silent, nothing is ever released.** Ten devices sync fully every day,
   and run README.md's timeout of 30 days. Every 28 days one is lost, and a newcomer replaces it.
   There's one deletion a day. After two years, 25 have been voted out, and **none of the 730
   markers has been released.** Only the first lost device lacked the first marker, and every
   current member knows of its eviction. That marker's holdout is a device that joined on day 448,
   as `:unaware_of_eviction`. It follows from the rule for settling, since each device went silent
   before hearing of the eviction before its own. With a loss every 45 days, 720 are released, and
   all come out if the losses stop. A large group may never get such a pause. README.md says that a
   lost phone holds up markers "until it's evicted", and its limits of voting leave this out.
2. **Every member can be told to discard its data.** Ann evicts Bob, Bob evicts Cy, and Cy evicts
   Ann. Each sends a report to the one that it evicted, and all three get `:must_rejoin`. So does
   Bob, in a group of two, if Ann evicts him and then leaves. README.md says to discard the data and
   then ask a member for a copy, but no member is left. A program that keeps to that order loses
   every copy.
3. **Two founders with one name silently become one member.** With the founders "laptop", "phone"
   and "phone", `new` succeeds on both phones, though `admit` would refuse a taken name. The laptop
   releases milk when just one phone has it, and drops the second phone's first operation as a
   `:duplicate`. Only afterward do its reports tell the phones to rejoin.
4. **A group that's started again with the same name and founders is the same group.** Bob reports
   having Ann's first operation. They both start afresh, and she makes milk. His old report arrives,
   and is accepted. She releases milk, which he lacks, and her report tells him to rejoin. README.md
   doesn't say that a group's name must never be used again.
5. **A program that saves trackers stops building if its item type changes.** It saves a record with
   a `Tracker<Marker>` in it, runs `stet accept`, and later adds a field with a default to `Marker`.
   After a minute or two, `stet check` fails with two `old-bytes` errors, on `Tracker` and the
   private `Shelf`. So does upgrading the package from before voting (bb253ae), though not from
   d7fc7c0. The old save does read, once the user vouches for both types with `:same`. README.md
   doesn't say to.
6. **These are as README.md warns.** The first three give a wrong answer with no refusal.
   - Bob goes back to a save from before milk, after Ann has released it. She takes his concurrent
     operation as `:new`.
   - Ann admits Cy, goes back to an old save, and admits Cy again. The two make the same stamps, and
     Bob releases milk when only one has it.
   - With one counter in Bob's report changed from 1 to 2, Ann releases milk that he lacks.
   - In a group of two, a silent Bob still holds up milk after a year under the timeout.
