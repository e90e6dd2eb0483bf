# Reviews

## January 8, 2027, at d39700b

I found no wrong verdict, booking group or message. There are three bugs, all in rare situations.

### What I tried

All of it was in Chromium, on the built site.

- 240 random registers, against a day-by-day model written for this review. It compared the job
  check, Bookings, the overview, suppliers' states and 668 whole messages, both shown and in the mail
  link, with past, present and future jobs, ticked and not. 61 messages named the rest of an order.
  Nothing differed.
- Dates (April 31, February 29, years of two and five digits, 9999), odd amounts, names and email
  addresses, four time zones and languages, and a page that's left open as the date changes.
- Backups that were cut short, doubled, nested, reordered or misspelled, or had a repeated field.
- Saving twice, undoing a replacement, two tabs, a frozen tab, Back, a killed browser, full storage,
  an unreadable register, paged tables, and Bookings in windows from 320 to 1,280 pixels wide.
- A register that nearly fills the storage: 1,000 suppliers, 18,000 documents and 3,000 bookings.

### Bugs, worst first

1. **If a large register becomes unreadable, nothing can be saved again, not even a good backup.**
   - Input: restore a backup of 2.76 MB (600 suppliers with 18 documents each, and 2,000 bookings),
     which saves without trouble. In the browser's local storage, change one `minimum` to `minimun`,
     and reload. The sample stands in, as it should. Now restore that same backup.
   - Right answer: it's saved, since it fits and is the office's way to recover. The unreadable text
     can still be downloaded, from the warning or the menu, as README.md says.
   - What it did: it said "This browser couldn't save your changes", and **Empty the register** failed
     in the same way. Neither the warning nor the menu then offered the unreadable text. A reload
     brought back "The saved register can't be read" and the sample, so the page has no way out.
     With 2.26 MB, the same steps work.
2. **Deleting paperwork can take documents that its question said weren't there.**
   - Input: under Requirements, add the paperwork "Auto", press its Delete, and leave the question
     open. In a second tab, give Volt Brothers an Auto document. Then press Delete in the first tab.
   - Right answer: the question gives the true count, or the deletion is refused as a stale form is.
     Staff agreed to lose no documents.
   - What it did: it still said "0 documents and 0 waivers will go with it", and deleted the document.
3. **A form blames another tab when only one is in use.**
   - Input: on a supplier's page, change the contact and save. Press **Edit details** again, then
     **Undo** on the toast that's still showing, and then **Save**.
   - Right answer: it's saved, or the refusal gives the true reason, which is this tab's own Undo.
   - What it did: it said "This can't be saved, because another tab has changed or deleted it."

### For the owner to decide

I tried each of these. They may be as you want them, but could hurt a user.

1. **Should a shared order's message name the other firms' jobs?** Ash and Birch both have bookings
   under PO-1, and Ash's message leaves out Birch's. That keeps rule 14, but the last ticket says "the
   bookings with that order number", and a broker isn't told that the order has more.
2. **Should a large policy that's about to expire be chased?** A $5,000,000 policy ends in 10 days,
   over a $1,000,000 one that meets the usual needs. Messages says "There's nobody to chase", though
   the firm is about to be blocked at the Lab. SPEC.md says "everything that is … about to expire".
3. **Should a waiver have a longest term, or a site?** One that runs to Dec 31, 9999 is accepted, and
   lets a firm with no insurance at all take a $5,000,000 job. SPEC.md calls waivers temporary.
4. **Should a restore say more of what the backup holds?** Its question counts only suppliers. A
   backup whose `bookings` is missing or `null` drops every booking, and one with a whole need cut out
   weakens that site. It also takes what the forms refuse: a waiver with no approver, a blank or
   repeated name, an order number with spaces around it, and a bad email address, for which **Open
   in mail** has no link.
5. **Should a tab say why it can no longer save?** If its save fails and another tab then saves, all
   of its later saves fail too, even once there's room. It says only to download a backup. That backup
   lacks the other tab's change, so restoring it would undo that.
6. **Should a long message warn before it's opened in mail?** One gap in an order of 27 jobs makes a
   link of 2,502 characters, which some mail programs may cut short. I had none to try.
7. **Will there be hundreds of sites?** With 1,000 suppliers, 25 kinds of work and 200 sites, the
   overview takes 8 s to open, and typing a date into it takes 20 s. With 300, 20 and 40, those take
   1 s and 2 s. The other screens open in about a second at either size.
