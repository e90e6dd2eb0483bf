# Approved Supplier Register

This page tells a purchasing office who may be hired for which work at which site. It checks each
supplier's insurance, certificates and temporary waivers against every day of a job, and names each
gap. It also watches the jobs that you've booked, and drafts a message to each supplier that owes
paperwork. It runs in the browser, with no server, and sends nothing itself.

## Getting started

You need Stet, and Node 22.15 or later. Run this in the project's folder, and then open
http://127.0.0.1:8080. Stet's pages are experimental, and have been tried mostly in Chromium.

    stet run --watch

A first visit shows a sample register. Its dates count from today, so these steps work on any day.
If you've used the page before, open a new tab and choose **Load the sample** from the **⋯** menu.
That replaces your register, so download a backup from the same menu first.

1. **Check a job.** The page opens on Roofing at Harbor Lab, for 12 days that start in two weeks.
   Northgate Exteriors and Summit Roofing are cleared, Ironwood Contractors is waived, and Copper &
   Slate is blocked.
2. **Read a gap.** Under General liability, Copper & Slate's card says "Covers $2,000,000, but
   $5,000,000 is needed." The buttons below that would add a document or waive the gap.
3. **Book a firm.** Press **Book** on Summit Roofing's card, type PO-9 as the order number, and
   press **Save**. The card now says "Booked: PO-9", and **Bookings** lists the job under Covered.
4. **Find a message.** Open **Messages**, tick **Include the proposed job**, and choose Copper &
   Slate. Its message has the gap from step 2. Press **Copy**, or **Open in mail**.

When you're ready, choose **Start your own** to empty the sample, and begin at **Requirements**. The
register is kept in this browser alone, so download a backup now and then.

There are six screens.

- **Job check** sorts the suppliers for one job into cleared, waived and blocked, each with a
  timeline.
- **Bookings** watches the cover of each booked job, and its link shows how many are at risk.
- **Overview** runs the job check for every kind of work at every site, to show where you have
  nobody.
- **Suppliers** has each firm's details, documents, waivers, bookings and year ahead.
- **Requirements** has the sorts of paperwork, and what every job, each kind of work and each site
  needs.
- **Messages** has one draft for each supplier with something that's missing or about to expire.

## Known limits

These four are bugs.

- Answering OK to "Leave without saving?" leaves a document, waiver or booking form open. Press
  Cancel.
- The reason that a long form was refused can be below the window's edge. Scroll to the form's foot.
- After a failed save, every other press of Back does nothing.
- If you undo a change to a record while its form is open, Save is refused and blames another tab.

These may surprise you too.

- A backup lacks the notice that's set in **Expiring within**, so set that again in a new browser.
- A restore takes some things that forms refuse, such as a blank or repeated name, a waiver with no
  approver or a bad email address.
- A tab whose save failed can't save again once another tab has saved. Its backup then lacks the
  other tab's change.
- A mail link can be very long, and some mail programs may cut it short. Copy such a message
  instead.
- Overview is slow with hundreds of sites. With 200 sites and 1,000 suppliers, it took 8 seconds to
  open.
- A browser has no lock on its storage, so of two saves within a few milliseconds, one can be lost.

## What's proved, and what's only tested

**These are proved** for every input to the functions in site/src/rules, whenever they return. Those
aren't proved never to panic.

- **Verdicts** (clearance.stet, needs.stet, rules 1 to 4). Each supplier that does the work gets the
  one verdict that the rules give. Combining needs drops, weakens and invents none.
- **Timelines and gaps** (coverage.stet, gaps.stet). A timeline has each day of the job once, with
  the right verdict, document and waiver. Just the uncovered days are in gaps. A gap is marked as
  waived just when it is, and its cause is true of the supplier's documents.
- **Bookings** (booking_rules.stet, bookings.stet, rules 6 and 7). An accepted booking adds no day
  on which its firm is blocked or isn't listed. Each is in the right group, which goes by first day.
- **Messages** (reminders.stet, letters.stet, rules 9 to 12). The gaps gathered for a supplier have
  just the days that the rules call for, and just those with a gap get a message, one each. Each gap
  has an item in the text, with its paperwork, amount and cause. No item is made up or repeated in
  its list, and their count is right. A routine gap that's under a job says that it's needed anyway.
- **What's picked for a message's other sentences** (reminders.stet, shortfalls.stet, rules 13 and
  14). The right jobs are picked as the rest of an order. The runs of a lower amount are right for
  the gaps that they're found from, and a next policy that's too small is noticed.
- **A supplier's state** (reminders.stet). It's *Incomplete* exactly when a usual need has neither a
  sufficient document nor a waiver today. It's *On a waiver* when some lack a document today and all
  of those are waived, and *In order* exactly when the supplier routinely owes nothing.
- **Changes** (changes.stet, losses.stet, rules 18 and 19). An accepted change does what it says,
  and leaves all else as it was. A deletion that isn't stale takes only what was there, just the
  same, in the register that it's checked against.
- **A supplier's form** (drafts.stet, rule 17). If it's accepted, it has dropped no name that was
  left in a picker, and no pick that's still on the register.
- **Harms that can't happen** (harms.stet). A waiver never makes a supplier cleared, more documents
  never stop it from being cleared, and a longer job never lifts a block. A supplier that's asked
  for nothing is cleared for its own work at its usual sites throughout the notice. A booking is At
  risk if its firm would be blocked for any part of what's left.

One more claim is about the page itself (app.stet, rule 22). The function that discards unreadable
text is only ever given text for which the question was answered yes.

**Consistency is checked as the page runs,** on every change, load and restore (consistency.stet,
rule 21). It's proved that the check catches every name of something that isn't there, and the rest
of it is tested. Undo and redo go back to a register that was in use before, and don't check it
again.

**Everything else is only tested.** That includes these:

- What the screens draw, and that they pass the right job and dates to the rules. So it's only
  tested that messages have the proposed job just while it's ticked. The example above is a test
  too.
- Most of a message's text: its wording, its headings, its order, that the sentences of rules 13 and
  14 say what was picked, and that it says nothing more, such as another firm's booking. Whole
  messages are compared with a model that goes through a firm's papers a day at a time.
- That a fair change is accepted, that a booking's earlier days aren't checked again, and the order
  of bookings that have the same first day.
- The rest of the forms, including reading amounts, and what counts as blank or as the same name.
- Saving, undo, backups and the warnings about unsaved work. So it's only tested that no tab erases
  another's save, and that a deletion is checked against what staff saw.
- That unreadable text is offered before it goes, that nothing else loses it, and that a restore is
  saved whenever it fits.

## The rules

SPEC.md gives the heart of rules 1 to 3 and 9. The rest are this project's, and the owner may change
them.

### Who may be used

1. A supplier is **cleared** only if every day of the job is covered. Consecutive documents may
   share the span. First and last days both count, and so do weekends. Policies that overlap aren't
   added up, so an umbrella policy has to be entered at the combined amount.
2. A job needs all that's listed for every job, for its kind of work and for its site. Where
   requirements differ, the stricter applies.
3. A waiver excuses only the named requirement, for its own dates, but does so whatever the amount,
   the work or the site. It needs a reason and an approver. A supplier whose gaps are all excused is
   **waived**, and one with any other gap is **blocked**.
4. A job has one kind of work, and only the suppliers listed for that work are considered, at any
   site. If nothing is required, they're all cleared, and the job check warns of that. There are no
   verdicts while a job's date can't be read.

Amounts are in whole dollars, and "today" is the date on the reader's device. On every screen and in
messages, a document that starts today or earlier "didn't start until" that day, and a later one
"doesn't".

### Bookings

5. A booking has an order number, a supplier, a kind of work, a site and dates. The number is
   trimmed, can't be blank, and may be shared. Past and overlapping jobs may be booked, but a firm
   never has the very same job twice. Only the number and the dates can be changed.
6. **Saving a booking never adds a day on which the firm is blocked,** or isn't listed for the work.
   The days that it already has aren't checked again. No other change is refused for putting a
   booking at risk, so an undo, a redo or a restore can bring back one that is.
7. A booking is judged by its remaining days, from today on, under the register as it is now. It's
   **At risk** if the firm is blocked on one of them, or isn't listed for the work. Otherwise it's
   **On a waiver** if one is waived, and else **Covered**. Once its last day has passed, it's
   **Finished**, whatever its cover. Bookings change no verdict, no square of the overview and no
   supplier's state.
8. On Bookings, a group goes by first day and then as they were booked, but Finished is reversed and
   comes 30 to a page. A card keeps the job's dates on one line, and says if the firm is no longer
   listed for the work, until it's Finished. On the job check, a booked firm's card says "Booked: …"
   even once it's blocked.

### Messages

9. Each message lists all that the supplier **routinely owes** within the notice, waived or not. The
   notice is 30 days, which can be changed, and a document that ends on its last day counts.
   - That covers its usual needs, which are those of every job, of its own work and of its usual
     sites.
   - Any other sort of paperwork that it holds today is chased only if one of those days would have
     no document of that sort, of any amount.
   - **A document that expires is in no message if it leaves no gap.** So nothing is said of a
     $5,000,000 policy that ends over a sufficient $1,000,000 one, unless a booked or ticked job
     needs the larger amount after that.
10. **A message omits no gap in its firm's remaining booked days,** waived or not, however far off,
    and even if the firm is no longer listed for the work. **It never mentions another firm's
    booking,** even under a shared order number.
11. Apart from the firm's own bookings, **no message names a job or asks for anything on its account
    unless staff ticked Include the proposed job for that very job:** its work, its site and both
    dates. That's so whether the message is shown, copied or opened in mail.
    - A ticked job's gaps, on all of its days, go to each firm that's listed for the work or booked
      for the job. A job that's over can be ticked, since an audit needs its certificates.
    - The box is ticked only while the job on show is the one that was last ticked, however the job
      came to change. Going back to that job shows it ticked again, and unticking forgets it.
      Renaming the work or the site, or changing what they need, doesn't make it another job.
    - The choice lasts through a reload, even on a later day, and a visit to other screens. Each tab
      has its own. A new tab starts unticked, and a duplicated or restored one keeps the original's
      job and choice.
12. Each booking with a gap has a list, by first day and then as booked. The ticked job comes next,
    and the routine list comes last. A ticked job that the firm has booked has one list, as a
    booking.
    - A list is worded from its own gaps and the routine ones. Two jobs with the same gap both list
      it, and both count as items. Two amounts are two items.
    - If a job has a routine gap for the same amount, that leaves the routine list. Under each such
      job, its item ends "We need this even without that job." No other item says so.
13. Straight after the last of an order's lists, a message says "Order ORDER also includes JOB;
    JOB." That names the firm's bookings with exactly that number, capitals included, by first day
    and then as booked, each with the whole job's dates. It **never names one that's Finished or has
    a list,** and is left out if there's none to name. A finished booking that has a list because
    it's ticked counts as one of the order's lists. The paragraph isn't an item, and changes neither
    who gets a message nor any list.
14. An item gives the cause, and then whichever of these apply, in this order. The sentence of rule
    12 comes last. The other screens give only the cause.
    - For a policy that's too small, "The lower amount applies to …" gives each whole unbroken run
      of days on which that amount is the most in force, and which has a day of the item's gaps,
      routine or its own job's. Each comes once, earliest first. A run may span several documents,
      and isn't cut short by today, the notice, the job or a waiver.
    - If the item names the day that a document starts, and the most in force on that day is too
      little, "That policy covers only …" gives that amount, even if that policy has its own item.
    - If a day of the gap is excused, "We've waived this for … only" names every waiver of that
      requirement, except those that ended before both today and the gap.

### Forms and deletions

15. A form isn't saved if its record has been changed or deleted since it was opened. The page asks
    before it's left with a form half filled in, but Cancel and Escape drop the entries without
    asking.
16. A form goes by how text looks when it checks for a repeated name, or for a blank in a field that
    must be filled. Capitals don't count, and several spaces count as one.
    - Every kind of space is an ordinary one. That's Unicode's White_Space, such as a tab or the
      no-break space, and also the blank Braille cell U+2800.
    - Characters that draw nothing are ignored. Those are Unicode's Default_Ignorable_Code_Point,
      such as the zero-width space, and also the other control characters and U+FFF9–U+FFFC.
    - Look-alike letters aren't caught, such as a Cyrillic "А" for a Latin "A".
    - Such characters are still saved, and a register or a backup that has them still opens. A form
      then saves one of two names that look the same only once it's been changed.
17. **A form that says "Saved" has dropped nothing that's typed in its fields.** Text that's left in
    a supplier's work or usual sites counts as picked if it names exactly one choice, by rule 16.
    Blank text is ignored. Any other is refused, and is unsaved work until it's cleared. An amount
    goes out of the form with its field, if a certificate is chosen or a need is unticked.
18. Deleting paperwork takes its needs, documents and waivers. A kind of work or a site takes its
    needs, and its place on each supplier. A supplier takes its details, documents and waivers. A
    supplier, kind of work or site that any booking names can't be deleted.
19. **Nothing is deleted beyond what staff were asked about.** A deletion is refused if the record,
    or what would go with it, has changed or gone since its question appeared. Other changes don't
    stop it. Emptying the register, restoring a backup and loading the sample take everything, so a
    change to any record stops them.

### Saving and backups

20. The last 50 changes can be undone, until you reload or another tab makes a change. Undo and redo
    are refused if the saved register isn't the one on show. The page asks before it's left with
    changes that the browser couldn't save.
21. **A misspelled or missing field never weakens a requirement,** and whatever the page itself
    wrote still opens.
    - A backup is refused, and a saved register is unreadable, if it has an unknown field at any
      depth, or lacks a `needs`, a `minimum` or a supplier's `checklists`. One with no `bookings`
      opens with none.
    - The same goes for one that names something that isn't there, has a blank or repeated id, gives
      a certificate an amount, has a blank order number, or books a firm for one job twice. No
      change may leave the register so either.
    - There's no checksum, so a backup that's been repaired by hand restores, whatever its spacing
      or its order of fields, and **a wrong digit can't be caught**.
22. **Unreadable text never goes unless staff agree.** If the saved register can't be read, the
    sample stands in, though a tab that's already open keeps what it last read. A warning offers the
    text, and there's no **Download a backup** while that shows.
    - The text is kept when something is saved over it. The menu can then download it, or discard it
      to free its room. If several are kept, the menu numbers them.
    - A restored backup, an empty register or the sample is saved whenever it would fit without such
      text. If both won't fit, the page says so and offers the text's download, and staff may
      cancel. Of several texts, the largest go first, and no more than have to.
    - Any other change that would need the room of the text under the warning is refused. So is a
      backup that wouldn't fit even without it. Room is found by a trial write, which may fall short
      by a few dozen characters.

## The code

    stet test       # runs the tests, some of them in Chromium
    stet prove      # proves the claims
    stet release    # writes the site to site/dist

The site has to be served at the top of its host, with index.html for every path. Its code is in
site/src.

- rules/ has the rules, with no vars or views. There, register.stet is the record, changes.stet says
  what staff can do to it, reader.stet reads a backup, and refusals.stet has what staff are told
  when a change is refused.
- office.stet saves the register, and unreadable.stet keeps text that can't be read. The rest of the
  state is in proposal.stet, notice.stet and calendar.stet.
- screens/, forms/ and parts/ have the views.
- Page tests share page_helpers.tests and message_helpers.tests, and the small registers in
  one_firm.tests and two_firms.tests.

A spec function or a slow model may look like a copy of the code that it checks, as outcomes.stet
and letters_model.tests do. Keep them apart from that code, so that one slip can't change both.

The page uses Stet's look, data tables, pagination, dialogs, toasts, tabs, menus, tooltips,
shortcuts, MultiSelect, uploads, icons and undo. Of the parts that might fit, it leaves
extra/sortable, since the rules and not a drag decide a card's column, and extra/panes, since the
list beside a message needs no resizing. The timelines are drawn by hand, as there's no part for
charts.
