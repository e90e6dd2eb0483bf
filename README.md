# Approved Supplier Register

A page for a purchasing office. It decides who may be used for which work at which site, from each
supplier's insurance, certificates and temporary waivers. It runs in the browser, with no server.
It's written in Stet, whose pages are experimental and have been tried mostly in Chromium.

    stet run --watch    # serves it at http://127.0.0.1:8080, with Node 22.15 or later
    stet test           # runs the tests, some of them in Chromium
    stet prove          # proves the claims
    stet release        # writes the site to site/dist

## Using it

A first visit shows a sample. Choose **Start your own** to empty it.

- **Job check.** Choose the work, the site and the dates. Suppliers are sorted into cleared, waived
  and blocked, each with a timeline. Every gap is named, and can be filled or waived on the spot.
  **Book** hires a cleared or waived firm, under an order number.
- **Bookings** watches the cover of each job that's booked. Its link shows how many are at risk.
  Finished ones come 30 to a page.
- **Overview** does that for every kind of work at every site, to show where you have nobody.
- **Suppliers** has each firm's details, documents, waivers, bookings and year ahead.
- **Requirements** has the sorts of paperwork, and what every job, each kind of work and each site needs.
- **Messages** drafts one message for each supplier with something missing or about to expire. If
  that's for a booking, it names the rest of the firm's order too. Copy it, or open it in your mail
  program. The page sends nothing itself.

The register is kept in this browser alone, so download a backup from the **⋯** menu now and then.
The last 50 changes can be undone, until you reload or another tab makes a change.

- A form isn't saved if another tab has changed or deleted its record since it was opened.
- The page asks before it's left with a form half filled in, or with changes that the browser
  couldn't save. Cancel and Escape drop a form's entries without asking.
- If the saved register can't be read, the sample stands in for it. Its text can be downloaded from
  the warning. Once something has been saved over it, the menu can download it or discard it.

## The rules

1. A supplier is **cleared** only if every day of the job is covered. Consecutive documents may share the span.
2. Where requirements differ, the stricter applies.
3. A waiver excuses only the named requirement, for its own dates. A supplier whose gaps are all
   excused is **waived**, and one with any other gap is **blocked**.
4. No message, whether shown, copied or opened in mail, names a job or asks for anything on its
   account unless staff ticked **Include the proposed job** for that very job: its work, its site and
   both dates. The one exception is the firm's own bookings (rules 14 and 17).
   - The box is ticked only while the job on show is the one that was last ticked. Any other job
     shows it unticked, however the job came to change. Going back to the ticked job shows it ticked
     again, and unticking forgets that job.
   - A job that's over can be ticked, since an audit needs certificates for finished work.
   - Renaming the work or the site, or changing what they need, doesn't make it another job.
   - Ticked or unticked, the choice lasts through a reload, even on a later day, and a visit to other
     screens. Each tab has its own, and in a newly opened tab the box is unticked. A tab that the
     browser duplicates or restores starts with the job and the choice that the original had.
5. Ticked or not, each message lists all that the supplier routinely owes. If a job, booked or
   ticked, has the same gap for the same amount, it leaves the routine list. Under each job that has
   it, it ends "We need this even without that job." No other item says so. Two amounts are two items.
6. A misspelled or missing field never weakens a requirement, and whatever the page itself wrote
   still opens. A backup is refused, and a saved register is unreadable, if it has an unknown field
   at any depth, or lacks a `needs`, a `minimum` or a supplier's `checklists`, which gives its usual
   needs. There's no checksum, so a backup that's been repaired by hand restores, whatever its
   spacing or its order of fields, and **a wrong digit can't be caught**.
7. An item for a policy that's too small goes on "The lower amount applies to …". That gives each
   whole unbroken run of days on which the amount is the most in force, and which has a day of the
   item's gaps, routine or its own job's. Each comes once, earliest first. A run may span several
   documents, and isn't cut short by today, the notice, the job or a waiver.
8. If an item names the day that a document starts, and the most in force on that day is less than
   the item needs, it goes on "That policy covers only …", with that amount. That's so even if the
   small policy has an item of its own.
9. An item's sentences come in this order: the cause, the lower amount or the small policy, the
   waivers, and what's owed anyway. The other screens don't have those after the cause.
10. An item says "We've waived this for … only" if a day of its gap is excused. It then names every
    waiver of that requirement that isn't over, leaving out just those that ended before both today
    and the gap.
11. A booking has an order number, a supplier, a kind of work, a site and dates. The number is
    trimmed, can't be blank, and may be shared. Past and overlapping jobs may be booked, but a firm
    never has the very same job twice. Only the number and the dates can be changed.
12. **Saving a booking never adds a day on which the firm is blocked,** or any day while it isn't
    listed for the work. The days that the booking already has aren't checked again.
13. A booking is judged by its remaining days, from today on, under the register as it is now.
    - It's **At risk** if the firm is blocked on one of them, however that came about, or isn't
      listed for the work. Otherwise it's **On a waiver** if one is waived, and else **Covered**.
      Once its last day has passed, it's **Finished**, whatever its cover.
    - A group goes by first day, and then as they were booked, but Finished is reversed.
    - Bookings change no verdict, no square of the overview and no supplier's state.
14. **A message omits no gap in its firm's remaining booked days,** waived or not and however far
    off, **and never mentions another firm's booking.**
    - Each booking with such a gap has a list. They come first, by first day and then as booked,
      then the ticked job, and then the routine list.
    - A list is worded from its own gaps and the routine ones. Two jobs with the same gap both list
      it, and both count as items.
    - Ticking a job that the firm has booked gives it one list, as a booking, for all of the job's
      days, even if it's over.
15. A supplier, kind of work or site that any booking names can't be deleted. No other change is
    refused for putting a booking at risk.
16. A register or a backup with no `bookings` opens with none. It's damaged if a booking is
    repeated, has a blank order number, or names a work, site or supplier that isn't there.
17. Straight after the last of an order's lists, a message says "Order ORDER also includes JOB; JOB."
    That names the firm's bookings with exactly that order number, capitals included, by first day
    and then as booked, each with the whole job's dates. It **never names one that's Finished or has
    a list in the message,** and is left out if there's none to name.
    - **If several firms share an order number, each is told only of its own bookings** (rule 14).
    - A booking that's over, and has a list because it's ticked, counts as one of the order's lists.
    - The paragraph isn't an item, and changes neither who gets a message nor any list.
18. A firm's card on the job check says "Booked: …" even once it's blocked. A booking whose firm is no
    longer listed for the work still has its gaps chased, and its card stops saying so once it's
    Finished. A card on Bookings keeps the job's dates together on one line.
19. A document that starts today or earlier "didn't start until" that day, and a later one "doesn't",
    on every screen and in messages.
20. A form goes by how text looks when it checks for a repeated name, or for a blank in a field that
    must be filled. Capitals don't count, and several spaces count as one.
    - **Every kind of space is an ordinary one.** That's Unicode's White_Space, such as a tab, the
      no-break space U+00A0, U+2000–U+200A and U+3000, and also the blank Braille cell U+2800.
    - **Characters that draw nothing are ignored.** Those are Unicode's Default_Ignorable_Code_Point,
      such as the zero-width space U+200B, joiners, the soft hyphen, direction marks, variation
      selectors and U+FEFF, and also the other control characters and U+FFF9–U+FFFC.
    - **Look-alike letters aren't caught,** such as a Cyrillic "А" for a Latin "A".
    - Such characters are still saved, so order numbers match only exactly (rule 17).
    - A register or a backup that has such text still opens. A form then saves one of two names that
      look the same only once it's been changed.
21. **A form that says "Saved" has dropped nothing that's typed in its fields.** Text that's left in a
    supplier's work or usual sites counts as picked if it names exactly one of that field's choices
    (rule 20). Blank text is ignored. Any other is refused, and is unsaved work until it's cleared.
    An amount goes out of the form with its field, if a certificate is chosen or a need is unticked.
22. **Nothing is deleted beyond what staff were asked about.** A deletion is refused if the record, or
    what would go with it, has changed or gone since its question appeared. Other changes don't stop it.
    - Paperwork takes its needs, documents and waivers. A kind of work or a site takes its needs, and
      its place on each supplier. A supplier takes its details, documents and waivers.
    - Emptying the register, restoring a backup and loading the sample take everything, so a change
      to any record stops them.
23. **Unreadable text never goes unless staff agree.** It's kept when something is saved over it, and
    takes up room until it's discarded from the menu. If several are kept, the menu numbers them.
    - A restored backup, an empty register or the sample is saved whenever it would fit without that
      text. If both won't fit, the page says so and offers the text's download, and staff may cancel.
      Of several texts, the largest go first, and no more than have to.
    - Any other change that would need the room of the text under the warning is refused. So is a
      backup that wouldn't fit even without it.
    - There's no **Download a backup** while the warning says that the register can't be read.

SPEC.md leaves these open, so they're choices that the owner may want to change. The owner has
settled the questions in REVIEWS.md as the page now behaves.

- First and last days both count, and so do weekends.
- Policies that overlap aren't added up, so an umbrella policy has to be entered at the combined amount.
- A waiver excuses its requirement wholly, whatever the amount, for any work at any site. It needs
  a reason and an approver's name. Messages still ask for the waived document.
- A job has one kind of work. Only suppliers listed for that work are considered, at any site. If
  nothing is required, they're all cleared, and the job check warns of that.
- A message covers the supplier's usual needs, which are those of every job, of its own work and of
  its usual sites, its bookings, and the proposed job if that's ticked. "About to expire" means
  within 30 days, which can be changed. Any other sort of paperwork that it holds today is chased
  only if one of those days would have no document of that sort, of any amount.
- **A document that expires is in no message if it leaves no gap,** because a sufficient one follows
  it at once or runs on beside it. So nothing is said of a $5,000,000 policy that ends in 10 days,
  over a $1,000,000 one that runs on and meets the usual needs, unless a booked or ticked job needs
  the larger amount after that.
- Amounts are in whole dollars, and "today" is the date on the reader's device.

## What's proved

These hold for every input to the functions in site/src/rules, whenever they return. They aren't
proved never to panic, and nothing is proved of what the screens draw.

- **Verdicts** (clearance.stet, rules 1 and 3). A supplier is cleared exactly when each need of every
  job, of the work and of the site has a large enough document on each day. It's blocked exactly when
  some need has a day with neither that nor a waiver of that requirement. Just the suppliers that do
  the work get a verdict, one each.
- **Combining** (needs.stet, rule 2) gives one need for each requirement, and drops, weakens and
  invents none.
- **Timelines** (coverage.stet, clearance.stet). A supplier has one timeline for each of the job's
  needs, in their order. Its stretches run in order from the first day to the last, with no hole or
  overlap. On each of its days, a stretch has the right verdict and names the largest document in
  force. It names a waiver just when it's waived, and that waiver covers it.
- **Gaps** (gaps.stet). Every uncovered day of those asked about is in a gap, and no other day is.
  - A gap is marked as waived just when a waiver of that requirement covers all of its days, and it
    names such a waiver. No day of any other gap is excused.
  - Its cause is true of the supplier's documents of that sort. If it says that there are none, there
    are none. An amount that's too low is the most that's in force on each of its days. Otherwise it
    gives the nearest end before the gap and the nearest start after it, of those that there are.
- **Saving a booking** (register.stet, rule 12). If it's accepted, then on each day that it adds, the
  firm is listed for the work and isn't blocked. That its earlier days aren't checked again is only
  tested.
- **Watching a booking** (bookings.stet, rule 13). Each is in exactly the group that the rule gives,
  by its own firm's papers. A group goes by first day, and Finished the other way. The order of two
  with the same first day is only tested.
- **What a supplier is asked for** (reminders.stet, topics.stet, rule 14). The gaps that are gathered
  for its message have all of these days, and no others:
  - Each of the days ahead on which a usual need isn't met. The days ahead reach just far enough to
    catch a document that ends on the notice's last day.
  - Each of the days ahead on which it has no document, of any amount, of a sort that it holds today.
  - Each uncovered day that's left of its own bookings.
  - Each uncovered day of the ticked job, if it's listed for that work or booked for that job.
- **Messages** (letters.stet, rule 5). Each supplier with such a gap gets exactly one message, and no
  other supplier gets one.
  - Each gap has an item in the text, with its paperwork, needed amount and cause.
  - Every item is for a gap, none comes twice in its list, and the count of them is right.
  - Each routine gap is in the routine list, or else in the list of each job that has it. There its
    item ends "We need this even without that job."
  - An item is drafted with "That policy covers only …" whenever rule 8 calls for it. That this
    sentence reaches the message is only tested.
- **The rest of an order** (reminders.stet, harms.stet, rule 17). The jobs that are picked to follow an
  order's last list are just the firm's own bookings with that number that aren't Finished and have
  no list. None is picked to follow any other list. If some are picked, the message has a paragraph
  for them. That it names those jobs is only tested.
- **A lower amount's days** (shortfalls.stet, rule 7). On each day of a run that amount is the most
  in force, and it isn't on the day before or after. The runs are in order and apart. Each has a day
  of the given gaps, and none of their days at that amount is left out. Picking an item's gaps, and
  writing the runs into it, are only tested.
- **A supplier's state in the list** (reminders.stet). It's *Incomplete* exactly when a usual need has
  neither a sufficient document nor a waiver today. It's *On a waiver* when some usual needs lack a
  sufficient document today, and all of those are waived. It's *In order* exactly when the supplier
  routinely owes nothing.
- **Changes** (register.stet, outcomes.stet). A change that's accepted does what it says, and leaves
  all else as it was and in its order. New details keep a supplier's paperwork. A deleted requirement
  takes with it just the needs, documents and waivers that name it. A deleted kind of work or site is
  taken off each supplier, whose paperwork stays. That a fair change is accepted is only tested.
- **Deletions** (losses.stet, rule 22). If a deletion passes the check for changes, then each record,
  need, document, waiver and supplier's work or site that it takes was there, just the same, in the
  register that it's checked against. That this is the one staff saw, that the page makes the check,
  and that other changes don't stop it, are only tested.
- **A supplier's form** (drafts.stet, rule 21). If it's accepted, the supplier is listed for a choice
  with the name that was left in each picker, unless that was blank, and for each pick that's still on
  the register. What counts as blank or as the same name (rule 20) is only tested, and so is refusing
  text that names two choices.
- **Harms that can't happen** (harms.stet).
  - A waiver never makes a supplier cleared.
  - A cleared supplier stays so if it sends more documents. A blocked one stays so if the job is made
    longer.
  - Just the cleared have no gap, and just the blocked have one that isn't waived.
  - A supplier that's asked for nothing is cleared for its own work at its usual sites, throughout the
    days ahead.
  - A booking is At risk if the job check would block its firm for any part of what's left.
  - The gaps gathered for a firm miss no uncovered day that's left of its bookings, and come with no
    other firm's booking.

One claim is about the page itself (app.stet, rule 23). The function that discards unreadable text is
only ever given text for which the question was answered yes. That the question offers that text, and
that nothing else loses it, are only tested.

**The proofs cover what's picked for a message, and little of its text.** These are only tested:

- That the text says nothing more. That includes naming no other firm's booking (rule 14) and no
  Finished one in "Order … also includes" (rule 17), and adding no sentence that doesn't apply.
- That each list is under the right job's heading, and that no job comes twice.
- The order of the lists, the paragraphs, the jobs and an item's sentences.
- The wording of a cause, a date or an amount. That includes both amounts for a policy that's too small.

## What's checked as it runs

Every change, load and restore is refused if the register would name something that's been deleted,
have a blank or repeated id, give a certificate an amount, have a blank order number, or book a firm
for one job twice. That this check catches every deleted name is proved, and the rest of it is
tested. Undo and redo go back to a register that was in use before, and don't check it again.
They're refused if the saved register isn't the one on show. Rule 12 is checked only when a booking
is saved, so an undo, a redo or a restore can bring back one that's at risk.

## What's only tested

- All that the screens draw, including the colors of gaps and states, and that they pass the right
  job and dates to the rules. There are no verdicts while a job's date can't be read.
- That the messages have the proposed job only while it's ticked (rule 4). Two tabs are used at random, and
  compared with a model after each step.
- A message's words, which heading each list is under, and the dates in "We've waived this for" and
  "Order … also includes". Whole messages are compared, word for word, with a model that goes through
  generated papers and bookings a day at a time.
- That a stretch is as long as it can be.
- That a change is refused only when it doesn't fit, and that what's saved reads back the same.
- That a backup's fields are checked (rule 6). Each is tried misspelled, missing and moved.
- The forms, including that one which is opened and saved loses nothing, and that words in any field
  are saved or refused.
- That no form, undo or redo erases another tab's save. The browser has no lock, so one of two saves
  within a few milliseconds of each other can still be lost.
- That a restore is saved whenever it fits (rule 23). Chromium's own storage is filled for that. Room
  is found by a trial write, which may fall short by a few dozen characters.
- Reading amounts, undo, backups, and the warnings about unsaved work.

## The code

site/src/rules has the rules, with no vars or views. office.stet, unreadable.stet, proposal.stet,
notice.stet and calendar.stet have the state, and screens/, forms/ and parts/ have the views. The
site has to be served at the top of its host, with index.html for every path.

It uses Stet's look, data tables, pagination, dialogs, toasts, tabs, menus, tooltips, shortcuts,
MultiSelect, uploads, icons and undo. Of the parts that might fit, it leaves extra/sortable, since
the rules and not a drag decide a card's column, and extra/panes, since the list beside a message
needs no resizing. The timelines are drawn by hand, as there's no part for charts.
