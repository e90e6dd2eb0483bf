# Approved Supplier Register

A page for a purchasing office. It decides who may be used for which work at which site, from each
supplier's insurance, certificates and temporary waivers. It runs in the browser, with no server.
It's written in Stet, whose pages are experimental and have been tried mostly in Chromium.

    stet run --watch    # serves it at http://127.0.0.1:8080, with Node 22.15 or later
    stet test           # runs the tests, some of them in Chromium
    stet prove          # proves the claims
    stet release        # writes the site to site/dist

## Using it

A first visit shows a sample. Choose **Start your own** to empty it.

- **Job check.** Choose the work, the site and the dates. Suppliers are sorted into cleared, waived
  and blocked, each with a timeline. Every gap is named, and can be filled or waived on the spot.
- **Overview** does that for every kind of work at every site, to show where you have nobody.
- **Suppliers** has each firm's details, documents, waivers and year ahead.
- **Requirements** has the sorts of paperwork, and what every job, each kind of work and each site needs.
- **Messages** drafts one message for each supplier with something missing or about to expire. Copy
  it, or open it in your mail program. The page sends nothing itself.

The register is kept in this browser alone, so download a backup from the **⋯** menu now and then.
The last 50 changes can be undone, until you reload or another tab makes a change. If two tabs edit
the same record, the later save wins.

## The rules

1. A supplier is **cleared** only if every day of the job is covered. Consecutive documents may share the span.
2. Where requirements differ, the stricter applies.
3. A waiver excuses only the named requirement, for its own dates. A supplier whose gaps are all
   excused is **waived**, and one with any other gap is **blocked**.
4. No message, whether shown, copied or opened in mail, names a job or asks for anything on its
   account unless staff ticked **Include the proposed job** for that very job: its work, its site and
   both dates.
   - The box is ticked only while the job on show is the one that was last ticked. Any other job
     shows it unticked, however the job came to change. Going back to the ticked job shows it ticked
     again, and unticking forgets that job.
   - Renaming the work or the site, or changing what they need, doesn't make it another job.
   - Ticked or unticked, the choice lasts through a reload, even on a later day, and a visit to other
     screens. Each tab has its own, and in a newly opened tab the box is unticked. A tab that the
     browser duplicates or restores starts with the job and the choice that the original had.
5. Ticked or not, each message lists all that the supplier routinely owes. If the job has the same
   gap, it's listed once, under the job, unless the routine amount is the higher.

SPEC.md leaves these open, so they're choices that the owner may want to change:

- First and last days both count, and so do weekends.
- Policies that overlap aren't added up, so an umbrella policy has to be entered at the combined amount.
- A waiver excuses its requirement wholly, whatever the amount, for any work at any site. It needs
  a reason and an approver's name. Messages still ask for the waived document.
- A job has one kind of work. Only suppliers listed for that work are considered, at any site. If
  nothing is required, they're all cleared, and the job check warns of that.
- A message covers the supplier's usual needs, which are those of every job, of its own work and of
  its usual sites, and the proposed job if that's ticked. "About to expire" means within 30 days,
  which can be changed. Any other sort of paperwork that it holds today is chased only if one of
  those days would have no document of that sort, of any amount.
- **A document that expires is in no message if it leaves no gap,** because a sufficient one follows
  it at once or runs on beside it. So nothing is said of a $5,000,000 policy that ends in 10 days,
  over a $1,000,000 one that runs on and meets the usual needs, unless a ticked job needs the
  larger amount after that.
- A message names only the waivers that excuse the days it looks at. "We've waived this for … only"
  leaves out a further waiver that starts after those days.
- Amounts are in whole dollars, and "today" is the date on the reader's device.

## What's proved

These hold for every input to the functions in site/src/rules.

- **Verdicts** (clearance.stet). A supplier is cleared exactly when each need of every job, of the
  work and of the site has a large enough document on each day. It's blocked exactly when some need
  has a day with neither that nor a waiver of that requirement. Just the suppliers that do the work
  get a verdict, one each.
- **Combining** (needs.stet) gives one need for each requirement, and drops, weakens and invents none.
- **Timelines** (coverage.stet). The stretches behind a bar cover its days and no others, each with
  the right verdict.
- **Gaps** (gaps.stet). Every uncovered day is in a gap, and no covered day is.
- **Reminders** (reminders.stet). The gaps gathered for a supplier's message leave out no uncovered
  day, in the days ahead for its usual needs or in the proposed job, and include no covered day.
- **Harms** (harms.stet). A waiver never makes a supplier cleared. A cleared supplier stays so if it
  sends more documents. A blocked one stays so if the job is made longer.

## What's only tested

- All that the screens draw, and that they pass the right job and dates to the rules.
- That the messages have a job only while it's ticked (rule 4). Two tabs are used at random, and
  compared with a model after each step.
- The cause that's given for a gap, whether it's marked as waived, and which document or waiver is named.
- Turning gaps into one message for each supplier: its words, the merging of repeats, how far ahead
  it looks, and the expiry of documents that nothing asks for.
- Each supplier's state in the list, the forms, reading amounts, undo, two tabs at once, and backups.

That the register names nothing that's been deleted is checked at every change, load and restore.

## The code

site/src/rules has the rules, with no vars or views. office.stet, proposal.stet, notice.stet and
calendar.stet have the state, and screens/, forms/ and parts/ have the views. The site has to be
served at the top of its host, with index.html for every path.

It uses Stet's look, data tables, dialogs, toasts, tabs, menus, tooltips, shortcuts, MultiSelect,
uploads, icons and undo. Of the parts that might fit, it leaves extra/sortable, since the rules and
not a drag decide a card's column, and extra/panes, since the list beside a message needs no
resizing. The timelines are drawn by hand, as there's no part for charts.
