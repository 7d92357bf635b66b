# Reviews

## 2027-01-08, of commit 343699f
One bug, which delays a release. Among replicas that keep their latest save, I found no early or
repeated release, and no panic.

### What I tried
- 131,000 random histories against tests/world.tests, with one to seven founders, odd names, and
  more admissions, evictions and leavers than the tests have, mixed with votes and reloads.
- A save and a report, as JSON and as bytes, cut short at every length, and damaged a million times.
  No cut one reads. The 86,000 damaged ones that do were used and saved again without a panic.
- README.md's example and timeout, from another project. Up to 1,000 members, a million items and
  3,000 past members. The timeout takes 10 s with 100 members and a million overdue operations.
- The gaps below, and reports passed to and from the version before leaving (d7fc7c0).

### Bug
**1. A leaver who left nothing behind holds an item up, if the news comes from a member who has
already released.** The founders are Ann, Bob, Cy and Dee. Cy and Dee never make or receive an
operation.
1. Ann makes milk, and Bob receives it. Both hold it. She absorbs his report, and he hers.
2. Bob evicts Dee, and Ann absorbs his report.
3. Cy leaves, and Bob absorbs her last report.
4. Ann, who hasn't heard, evicts Cy. Bob absorbs Ann's report.
5. Bob releases, and then stamps an operation, which Ann doesn't receive.
6. Ann absorbs Bob's report, and releases.

Her release should give milk, with no holdouts. By the ticket on leaving, a replica with the news
waits neither for the leaver nor for the others to hear. NOTES.md says that the news counts even
where the member was already evicted, and that a leaver keeps an evicted member waited for only if
it had an operation of that member's that isn't here.

It gives nothing, and names Bob as `:operations_missing` until his unrelated operation arrives. If
he's away for a month, the marker stays for a month. Without Bob's release in step 5, or in a group
without Dee, it gives milk.

### Gaps for the owner to decide
README.md or NOTES.md names each of these, at least in part. I saw them all. The worst is first.
1. **Leaving from an old save stalls the healthy members.** Cy saves, makes an operation that only
   Bob receives, goes back to the save, and at once leaves, as she might in order to rejoin. Ann
   accepts her last report, even after Bob's report has shown that operation. Ann then refuses that
   operation and every whole state of Bob's with `:evicted(cy)`, and doesn't release an item that
   they go on to share. She names Bob as `:operations_missing`, which no fetch can mend. The version
   before leaving catches up and releases. README.md's steps for leaving give no warning of this.
2. **A member can follow the steps for leaving, and still lose its operations.**
   - Bob sends Ann an operation, leaves, and sends his report, which arrives first. Ann refuses the
     operation, and his whole state too. The steps don't say to wait until it has been received.
   - Dee leaves, and Cy takes her last state, with an operation. Cy hands Ann just her own
     operations, and leaves too. Ann names Bob as `:unaware_of_eviction`, and once he has heard,
     Dee's operation is lost. "All of your operations" has to include other authors'.
3. **A member is named for being unaware of a leaving,** which is NOTES.md's open question. It
   happens after a proper handover too: Cy gives her operation to Bob and her last report to Ann,
   and Ann's milk waits, with Bob named as `:unaware_of_eviction`.
4. **An old save can lose an operation without warning.** Ann receives Bob's first operation. He
   goes back to before it, and makes another. They accept each other's reports, and she takes the new
   operation for a `:duplicate`.
5. **Evicting a replaced device can shut out its successor.** Ann admits Cy. Bob, who hasn't heard,
   evicts Ann and releases. He refuses Cy's state, and his report tells her to rejoin, which loses
   her operations.
6. **A group can split, or be taken over by one member.** Two who evict each other refuse each other
   for good. Ann and Cy each vote the other out with Bob's help, if Ann counts a vote of his that has
   lapsed elsewhere. Ann, cut off from Bob and Cy, admits two newcomers and votes them both out.
7. **The version before leaving can't read today's reports as bytes,** even if nobody leaves.
8. **One absent member makes leavers costly.** While Bob is away, Ann admits 2,000 guests in turn,
   and each makes an operation, hands it over and leaves. That takes 49 s (4 s for 1,000), and a
   report of this group of two is then 4 MB. With Bob in step, it's 0.6 s and 59 KB.
