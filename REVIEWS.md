# Reviews

## January 8, 2027, at d39700b

I found no wrong verdict, booking group or message. There are three bugs, all in rare situations.

### What I tried

All of it was in Chromium, on the built site.

- 240 random registers, against a day-by-day model written for this review. It compared the job
  check, Bookings, the overview, suppliers' states and 668 whole messages, both shown and in the mail
  link, with past, present and future jobs, ticked and not. 61 messages named the rest of an order.
  Nothing differed.
- Dates (April 31, February 29, years of two and five digits, 9999), odd amounts, names and email
  addresses, four time zones and languages, and a page that's left open as the date changes.
- Backups that were cut short, doubled, nested, reordered or misspelled, or had a repeated field.
- Saving twice, undoing a replacement, two tabs, a frozen tab, Back, a killed browser, full storage,
  an unreadable register, paged tables, and Bookings in windows from 320 to 1,280 pixels wide.
- A register that nearly fills the storage: 1,000 suppliers, 18,000 documents and 3,000 bookings.

### Bugs, worst first

1. **If a large register becomes unreadable, nothing can be saved again, not even a good backup.**
   - Input: restore a backup of 2.76 MB (600 suppliers with 18 documents each, and 2,000 bookings),
     which saves without trouble. In the browser's local storage, change one `minimum` to `minimun`,
     and reload. The sample stands in, as it should. Now restore that same backup.
   - Right answer: it's saved, since it fits and is the office's way to recover. The unreadable text
     can still be downloaded, from the warning or the menu, as README.md says.
   - What it did: it said "This browser couldn't save your changes", and **Empty the register** failed
     in the same way. Neither the warning nor the menu then offered the unreadable text. A reload
     brought back "The saved register can't be read" and the sample, so the page has no way out.
     With 2.26 MB, the same steps work.
2. **Deleting paperwork can take documents that its question said weren't there.**
   - Input: under Requirements, add the paperwork "Auto", press its Delete, and leave the question
     open. In a second tab, give Volt Brothers an Auto document. Then press Delete in the first tab.
   - Right answer: the question gives the true count, or the deletion is refused as a stale form is.
     Staff agreed to lose no documents.
   - What it did: it still said "0 documents and 0 waivers will go with it", and deleted the document.
3. **A form blames another tab when only one is in use.**
   - Input: on a supplier's page, change the contact and save. Press **Edit details** again, then
     **Undo** on the toast that's still showing, and then **Save**.
   - Right answer: it's saved, or the refusal gives the true reason, which is this tab's own Undo.
   - What it did: it said "This can't be saved, because another tab has changed or deleted it."

### For the owner to decide

I tried each of these. They may be as you want them, but could hurt a user.

1. **Should a shared order's message name the other firms' jobs?** Ash and Birch both have bookings
   under PO-1, and Ash's message leaves out Birch's. That keeps rule 14, but the last ticket says "the
   bookings with that order number", and a broker isn't told that the order has more.
2. **Should a large policy that's about to expire be chased?** A $5,000,000 policy ends in 10 days,
   over a $1,000,000 one that meets the usual needs. Messages says "There's nobody to chase", though
   the firm is about to be blocked at the Lab. SPEC.md says "everything that is … about to expire".
3. **Should a waiver have a longest term, or a site?** One that runs to Dec 31, 9999 is accepted, and
   lets a firm with no insurance at all take a $5,000,000 job. SPEC.md calls waivers temporary.
4. **Should a restore say more of what the backup holds?** Its question counts only suppliers. A
   backup whose `bookings` is missing or `null` drops every booking, and one with a whole need cut out
   weakens that site. It also takes what the forms refuse: a waiver with no approver, a blank or
   repeated name, an order number with spaces around it, and a bad email address, for which **Open
   in mail** has no link.
5. **Should a tab say why it can no longer save?** If its save fails and another tab then saves, all
   of its later saves fail too, even once there's room. It says only to download a backup. That backup
   lacks the other tab's change, so restoring it would undo that.
6. **Should a long message warn before it's opened in mail?** One gap in an order of 27 jobs makes a
   link of 2,502 characters, which some mail programs may cut short. I had none to try.
7. **Will there be hundreds of sites?** With 1,000 suppliers, 25 kinds of work and 200 sites, the
   overview takes 8 s to open, and typing a date into it takes 20 s. With 300, 20 and 40, those take
   1 s and 2 s. The other screens open in about a second at either size.

## January 8, 2027, second review, at ad6f36c

The code is as the first review found it, so its bugs and questions stand. I looked where it didn't,
and found five more bugs. Only the first is likely in everyday use.

### What I tried

All of it was in Chromium, on the built site, with real key presses and clicks where they mattered.

- The supplier form's pickers, by mouse and by keyboard, and with 120 kinds of work. Ctrl+Z in
  fields and forms, and 53 changes undone and redone. Searching the list of suppliers.
- Back with each of the supplier, document, waiver and booking forms half filled in, Back after a
  failed save, and coming back from another page after a second tab had saved.
- Plain http under an intranet's name, blocked storage, going offline, odd addresses, a tab opened by
  Ctrl+click, and closing the tab straight after a large save, with the clock then moved.
- A message copied to the real clipboard, and mail links with `& # + % = '` and an emoji.
- Backups with a byte order mark, in other encodings, or with amounts written in other ways. Names
  with characters that can't be seen.
- One caterer with 399 documents and 4,095 bookings. No screen took over 3 s.
- The screens other than Bookings in windows from 320 to 1,024 pixels wide, and long forms in short ones.

### Bugs, worst first

1. **A site or a kind of work that's typed into a supplier's form is dropped without a word.**
   - Input: in the sample, open Juniper Kitchen and press **Edit details**. Type "Harbor Lab" into
     **Usual sites**, without picking it from the list, and press **Save**. The words stay in the
     field until then, even after a click in another field.
   - Right answer: the Lab is saved, or the form says that it has to be picked. With the Lab, Juniper
     is Incomplete and gets a message with 2 items.
   - What it did: it said "Saved Juniper Kitchen." and left the Lab out, so Juniper is "In order" and
     isn't chased. A new supplier filled in by Tab, with "Roofing" typed under **Work that it does**,
     is saved with no work and is in no job check. "Plumbing", which isn't on the list, goes in the
     same way. Back drops such text without asking, too.
2. **A name with a no-break space gets past the check for repeated names.**
   - Input: in the sample, add a site, and paste "Harbor Lab" with U+00A0 for its space, as text from
     a web page or an email may have. Tick nothing, and save.
   - Right answer: "“Harbor Lab” is already on the register.", as with an ordinary space.
   - What it did: the job check offers two sites that look the same. For Catering, one blocks both
     firms and the other clears both. Suppliers can be doubled in the same way, or with U+200B, and
     U+200B alone is accepted as a supplier's name.
3. **A long form's refusal can be out of sight.**
   - Input: have 15 sorts of paperwork, in a window of 1,280 by 650. Edit Harbor Lab, type
     "10,000,000.00" as the minimum for General liability, and press Enter.
   - Right answer: the reason for the refusal comes into view.
   - What it did: nothing in sight changed. The reason was at the foot of the form, below the
     window's edge.
4. **After a failed save, every other press of Back does nothing.**
   - Input: fill the browser's storage, and make a change, so that "This browser couldn't save your
     changes" shows. Go to Bookings, Overview and Requirements, and press Back four times.
   - Right answer: each press goes back one screen, since a change of screen loses nothing.
   - What it did: it showed Requirements, Overview, Overview and Bookings, and asked nothing.
5. **Agreeing to "Leave without saving?" doesn't leave the form.**
   - Input: from Suppliers, open Volt Brothers, press **Add document**, and type a policy number.
     Press Back, and answer OK.
   - Right answer: the form closes, as **Edit details** does.
   - What it did: the screen behind changed, but the form stayed open over it with its entries, and
     the next Back asked again. The forms for a waiver and a booking stay open too.

Whoever fixes the first review's bugs should try these as well:

- Its bug 1: the unreadable text keeps its room for good. After a register of 1.98 MB was unreadable
  and then restored, one of 3.3 MB that had saved before no longer did, even after **Empty the register**.
- Its bug 2: "Delete General liability to Jun 1, 2027?" still said that after another tab had extended
  the policy to 2030, and then deleted it.

### For the owner to decide

1. **Should a backup hold the notice?** With "Expiring within" at 90 days, the sample has 6 messages.
   Its backup, restored in another browser, has 4, since the notice there is 30 days. Nothing says so.
2. **Should "Download a backup" be offered while the saved register is unreadable?** It gives the
   sample, under the same file name as a real backup of that day. One change to the sample, such as a
   trial booking, also ends the warning for good, and only the menu then tells of the unreadable text.
